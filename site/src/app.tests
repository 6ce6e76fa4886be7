import test_tabs { css, open_tab }

test "the opening stock is drawn" with test_tabs { expect open_tab("/").count(css(".pile")) == 12 }

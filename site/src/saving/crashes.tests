// A crash loses no play, and what the spare brings back replaces none.
import json
import random
import test_tabs { css, wait }
import ../fixture { open_shop, play_on, start_over, unroll }
import ../rules/seasons { garden_season, played }
import ./mishaps { Beginning, Disk, crash, open_two_tabs, season_in, written_out }

with test_tabs

type Step = play | start_over | reload | write_out | crash

// A page is slow to open, so this draws a few long sessions in place of many short ones.
test "a crash loses no move, new season or best fortune, however far behind the disk is" {
  set_time_limit(180s)
  beginning = each(Beginning.all)
  var rng = random.stream(each(0..3), Int(beginning))
  opened = open_two_tabs(beginning)
  var tabs = opened.0, disk = opened.1
  var steps = Step.all[..] + Step.all + [Step.play, :play]
  rng.shuffle(edit steps)
  for step in steps + [Step.crash] {
    tab = tabs[rng.below(2)]
    match step {
      :play => play_on(tab)
      :start_over => start_over(tab)
      :reload => tab.reload()
      :write_out => disk = written_out(tab)
      :crash => {
        wait(2s)
        (shown, best) = (season_in(tab), tab.stored(:local, "best"))
        tabs = crash(tabs, disk)
        for reopened in tabs {
          expect (season_in(reopened), reopened.stored(:local, "best")) == (shown, best)
        }
      }
    }
  }
}

test "what's brought back never replaces play that an older version of the page has saved since" {
  tab = open_shop(garden_season())
  unroll(tab, ["Fine Mat"])
  later = played(garden_season(), [:unroll(3), :ask(3, 217)])
  disk = written_out(tab)
  tab.store(:local, "season", json.encode(later), is_heard: each(true, false))
  tab.reload()
  expect tab.texts(css(".cash")) == ["834 dinars"]
  expect crash([tab], disk)[0].texts(css(".cash")) == ["834 dinars"]
}

test "a best fortune that was saved before there was a spare is still there after a crash" {
  (tabs, _) = open_two_tabs(:old_season)
  start_over(tabs[0])
  expect crash(tabs, Disk {})[0].stored(:local, "best") == "7000"
}

test "a first season that's had no move is brought back" {
  (tabs, disk) = open_two_tabs(:first_visit)
  shown = season_in(tabs[0])
  expect season_in(crash(tabs, disk)[0]) == shown
}

test "a spare that can't be read is passed over, and replaced" {
  tab = open_shop(garden_season())
  tab.store_file("spare", each("", "junk").bytes)
  tab.reload()
  expect crash([tab], Disk {})[0].texts(css(".cash")) == ["596 dinars"]
}

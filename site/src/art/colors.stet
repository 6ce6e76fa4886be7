// The color of each yarn.
import ../rules/carpet { Carpet, Dye }
import ./motifs { Yarn }

pub data Shades { plain: Literal, deep: Literal, pale: Literal }

pub table shades_of(dye: Dye) -> Shades {
  :madder  => Shades { plain: "#a8282a", deep: "#741a20", pale: "#d9705c" }
  :indigo  => Shades { plain: "#24407f", deep: "#172850", pale: "#6b8fc7" }
  :saffron => Shades { plain: "#dd9c24", deep: "#a96616", pale: "#f3cd6e" }
  :jade    => Shades { plain: "#2d7556", deep: "#1a4a39", pale: "#7db48f" }
  :plum    => Shades { plain: "#6c2f6b", deep: "#451c48", pale: "#ad78a8" }
  :ivory   => Shades { plain: "#ecdfc0", deep: "#cbb58a", pale: "#a88c5e" }
}

pub fn color_of(yarn: Yarn, carpet: Carpet) -> Literal {
  (field, border) = (shades_of(carpet.design.field), shades_of(carpet.design.border))
  match yarn {
    :field => field.plain
    :field_deep => field.deep
    :field_pale => field.pale
    :border => border.plain
    :border_deep => border.deep
    :border_pale => border.pale
    :ink => "#261a1c"
    // Cream wouldn't show on ivory, so there the weaver takes walnut brown.
    :cream => if carpet.design.field == :ivory { "#5b3d2a" } else { "#f1e4c6" }
    :accent => if carpet.is_masterpiece { "#ffd23f" } else { "#d08a52" }
  }
}

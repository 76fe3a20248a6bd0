// The papers that a label can be printed on, and their inks.
import json { Json }
import ./mark { Ink }

pub table Paper | label: Str {
  pale          | "Pale"
  amber         | "Amber"
  stout         | "Stout"
  woodcut       | "Woodcut"
}

pub Paper is Json

pub fn Paper.color(self, ink: Ink) -> Literal { colors(ink)[Int(self)] }

// What's behind a picture. "Leave out the paper" makes it see-through, which leaves out the rule
// round the paper's edge too. The inks are still those of the paper that's chosen.
pub type Backing = paper | see_through

// Growth that's about to be cut is shown withered, whatever the paper.
pub type Palette = living(Paper) | withered

pub table color_in(palette: Palette, ink: Ink) -> Literal {
  :living(paper) | _                 => paper.color(ink)
  :withered      | :outline or :vein => "#8c2a12"
  :withered      | :stem or :twine   => "#f0653a"
  :withered      | _                 => "#eeb08a"
}

// Each row has a color for each paper, in order.
table colors(ink: Ink) -> [Literal; 4] {
  :paper       => ["#f6efd9", "#9c421c", "#1c1410", "#ffffff"]
  :outline     => ["#27351c", "#26190c", "#0b1208", "#111111"]
  :twine       => ["#a9683a", "#f3dcae", "#d9954a", "#ffffff"]
  :lettering   => ["#4a2a16", "#fbeccb", "#ecd29a", "#111111"]
  :stem        => ["#a9c84f", "#b5cc58", "#b5d45e", "#111111"]
  :stem_behind => ["#5f8a34", "#6d8c36", "#5c8a3a", "#111111"]
  :dark_leaf   => ["#2f5f35", "#2f5429", "#24523a", "#ffffff"]
  :leaf        => ["#457d3c", "#4a722f", "#357044", "#ffffff"]
  :light_leaf  => ["#659a45", "#6e9039", "#55924d", "#ffffff"]
  :young_leaf  => ["#8db653", "#98b04a", "#80b35b", "#ffffff"]
  :vein        => ["#c3d98c", "#d2d98a", "#b4d590", "#111111"]
  :cone        => ["#e3e583", "#f7e891", "#f0e98e", "#ffffff"]
  :cone_shade  => ["#bcc95a", "#d6c65e", "#c6cc62", "#ffffff"]
}

// What the tests of planning and of widening share.
import ./land { Site }
import ./model { grid }
import ./planner { Corridor, plan, Standing }

// Draws the grid with a # for each plot that the plan buys.
pub fn bought(rows: [Str], money: Int, standing: Standing = :no_offers) -> Text {
  :corridor(corridor) = plan(grid(rows), money, standing) else return "nothing"
  var picture = "", plot = 0
  for cell in rows.join(" ").chars {
    picture.push_char(if cell.is_digit() and corridor.bought.has(plot) { '#' } else { cell })
    if cell.is_digit() { plot += 1 }
  }

  picture
}

// Judged by the model, past each narrowest part in turn.
pub fn expect_no_more_widening(land: [Site], corridor: Corridor, left: Int) {
  held = model.already_held(land) | model.set_of(corridor.bought)
  extras = List
    .filled_by(1 << land.size, set => set)
    .filter(set => (set & held) == 0 and model.price_of(land, set) <= left)

  var narrower = 0
  loop {
    widths = model.widths(land, spared: narrower)
    if widths[held] == model.unbreakable { return }
    expect extras.all(extra => widths[held | extra] == widths[held])

    earlier = narrower
    for plot in 0..land.size {
      others: Int = ~(1 << plot)
      if model.has(earlier, plot) or widths[held & others] == widths[held] { continue }
      expect extras.all(extra => widths[(held | extra) & others] < widths[held])
      narrower |= 1 << plot
    }
  }
}

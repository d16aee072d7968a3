// The page that sums up a season.
part of view

fn ending_page(season: Season) {
  ui.panel("Season {season.seed}", height: :fill, padding: (1, 0), () => {
    summary_row("Day", "Note", "Points", "Hungry", muted)
    for at, day in season.days {
      summary_row(
        "{at + 1}",
        with_visible_spaces(day.note),
        "{day.points()}/{day.most_points()}",
        "{day.count(:hungry)}",
        if day.points() == day.most_points() { good } else { plain },
      )
    }

    ui.separator()
    ui.label("The battery is dead. You scored {season.percent()}%.", style: strong)
    ui.text(story.verdict(season.percent()), style: accent)
    ui.text("In the shed: {goods.stores(season.hut.shed)}", style: muted)
  })
}

fn summary_row(day: Str, note: Str, points: Str, hungry: Str, style: Style) {
  ui.row(gap: 2, () => {
    ui.label(day, style, align: :right, width: :fixed(3))
    ui.label(note, style, width: :fixed(plain_allowances[0]))
    ui.label(points, style, align: :right, width: :fixed(7))
    ui.label(hungry, style, align: :right, width: :fixed(6))
  })
}

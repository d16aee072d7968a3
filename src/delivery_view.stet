// The page that shows what arrived, why, and how supper went.
part of view

// Shows the season's last day. If that was only a try, `real` is how the day really went.
fn delivery_page(season: Season, real: Day? = none) {
  day = season.last_day()
  ui.scroll("delivery", () => {
    ui.panel("The mule is back", padding: (1, 0), () => {
      ui.styled_text([
        Run { text: "You sent  ", style: muted },
        Run { text: with_visible_spaces(day.note), style: strong },
      ])
      ui.styled_text([
        Run { text: "He packed ", style: muted },
        Run { text: goods.packed(day.guesses), style: strong },
      ])

      // The reasons can push the supper panel, which has these points too, off the screen.
      ui.styled_text([
        Run { text: "You got   ", style: muted },
        Run { text: "{day.points()} of {day.most_points()} points", style: strong },
        Run { text: if real is some(sent) { comparison(sent) } else { "" } },
      ])
      for outcome in day.review.outcomes { outcome_rows(outcome) }
      for extra in day.review.extras {
        ui.text("✗ {reasons.leftovers_heading(extra)}", style: bad)
        reason_rows(reasons.for_leftovers(extra))
      }
    })

    supper_panel(season, day)
  })
}

fn comparison(real: Day) -> Text {
  " in this try, and {real.points()} of {real.most_points()} with your real note"
}

fn outcome_rows(outcome: Outcome) {
  ordered = "{outcome.party.size} {outcome.party.dish.name}"
  if outcome.cause is none { return ui.label("✓ {ordered}", style: good) }

  ui.label("✗ {ordered} became {goods.packed(outcome.guesses)}", style: bad)
  reason_rows(reasons.for_line(outcome))
}

fn reason_rows(paragraphs: [Text]) {
  ui.column(padding: (4, 0), () => {
    for paragraph in paragraphs { ui.text(paragraph) }
  })
}

fn supper_panel(season: Season, day: Day) {
  ui.panel("Supper: {day.points()} of {day.most_points()} points", padding: (1, 0), () => {
    for outcome in day.review.outcomes {
      plates = day.plates.filter(plate => plate.party == outcome.party)
      ui.row(() => {
        ui.styled_text(plates.map(plate => plate_mark(plate.supper())), width: :fixed(10))
        ui.text(story.supper(outcome.party, day.plates), width: :fill)
      })
    }

    for guess in day.guesses {
      if guess.parcel is some(parcel) and story.remark(parcel.item) is some(remark) {
        ui.text(remark, style: Style { color: :yellow, italic: true })
      }
    }

    ui.text("Left in the pantry: {goods.stores(season.hut.pantry)}", style: muted)
  })
}

fn plate_mark(supper: Supper) -> Run {
  match supper {
    :as_booked => Run { text: "●", style: good }
    :made_do => Run { text: "◐", style: Style { color: :yellow } }
    :hungry => Run { text: "○", style: bad }
  }
}

// The page that shows in full the lists that the writing page may have to shorten.
part of view

fn knowledge_page(season: Season) {
  ui.scroll("knowledge", () => {
    ui.column(padding: (2, 0), () => {
      ui.text("In the pantry: {goods.stores(season.hut.pantry)}")
    })

    ui.panel(catalog_title, padding: (1, 0), () => {
      for item in Item.all {
        ui.row(() => {
          ui.label("{item.name.pad_end(8)}{season.storekeeper.usual(item)} ", width: :fixed(10))
          ui.text(season.storekeeper.abbreviations_for(item).join(" "), style: accent, width: :fill)
        })
      }
    })
  })
}

// The ballot paper on the screen: what it shows, and what each key does.
import extra/term_ui as ui
import extra/tui { Style }
import ./election { Book, Election, Judge, Ranking, Stage }

pub data Paper {
  ranking: Ranking = [],
  selected: Size = 0,  // a position among the books on offer
  is_confirmed: Bool = false,
}

pub fn Paper.show(edit self, election: Election, stage: Stage, judge: Judge) {
  // Looking over the ranking never changes it, or casts it.
  claim @ranking == old @ranking
    or ui.is_pressed(:enter) returned true
    or ui.is_pressed(:backspace) returned true
  claim @is_confirmed == old @is_confirmed
    or ui.is_pressed(:char('y')) returned true
    or ui.is_pressed(:char('Y')) returned true

  // A suspended booth would show this paper to whoever typed `fg`, and Ctrl-L clears the screen in
  // a way that may put it into the scrollback.
  ui.intercept_keys(event => event is :key(:char('z' | 'l'), :ctrl))

  offered = election.books_in(stage)
  places = election.places_in(stage)
  (heading, list_title) = match stage {
    :first => ("Ballot", "Shortlist")
    :runoff(_) => ("Runoff ballot", "Runoff")
  }

  ui.label("{heading} for {judge.name}: {election.title}", style: Style { bold: true })
  var room = 0, is_cut_off = false
  ui.row(height: :fill, () => {
    ui.panel(list_title, width: :fill, () => @show_books(election, offered, judge))
    ui.panel("Your ranking", width: :fill, () => ui.with_size((_, rows) => {
      room = rows
      is_cut_off = not @show_ranking(election, rows)
    }))
  })

  if @ranking.size < places {
    ui.text("Choose book {@ranking.size + 1} of {places} with the arrow keys and Enter.")
    if ui.is_pressed(:enter, help: "choose") and @may_choose(judge, offered[@selected]) {
      @ranking.push(offered[@selected])
    }
  } else {
    // A row of its own for this would leave a short window none for the ranking.
    how_to_scroll = if is_cut_off { " Up and Down scroll." } else { "" }
    ui.text("Press y to cast this ballot. It can't be changed afterward.{how_to_scroll}")
    if is_cut_off { scroll_by_keys(@ranking.size, room) }

    // This isn't Enter, so that one press too many can't cast a ballot.
    if ui.is_pressed(:char('y'), help: "cast") or ui.is_pressed(:char('Y')) {
      @is_confirmed = true
      ui.quit()
    }
  }

  if ui.is_pressed(:backspace, help: "undo") {
    _ = @ranking.pop()
    ui.scroll_to("ranking", @ranking.size)
  }

  if ui.is_pressed(:escape, help: "leave without voting") { ui.quit() }
  ui.key_help()
}

fn Paper.may_choose(self, judge: Judge, book: Book) -> Bool {
  not @ranking.has(book) and not judge.conflicts.has(book)
}

fn Paper.show_books(edit self, election: Election, offered: [Book], judge: Judge) {
  @selected = ui.list("shortlist", offered.size, @selected, at => {
    book = offered[at]
    note = if judge.conflicts.has(book) { "(conflict) " } else { "" }
    ui.text("{note}{election.books[book]}", style: Style { dim: not @may_choose(judge, book) })
  })
}

// Returns whether all of it is in view.
fn Paper.show_ranking(self, election: Election, room: Size) -> Bool {
  // A place counts as visible when only the end of its title is, so this adds up the rows too.
  var rows_drawn = 0
  ui.scroll_list("ranking", @ranking.size, follows_end: true, takes_focus: false, place => {
    ui.with_size(height: :fit, (_, rows) => {
      rows_drawn += rows
      ui.text("{place + 1}. {election.books[@ranking[place]]}")
    })
  })

  rows_drawn <= room and ui.visible_items("ranking") == (0, @ranking.size)
}

// The shortlist has the focus, and would get these keys.
fn scroll_by_keys(places: Size, page_rows: Int) {
  ui.intercept_keys(event => {
    match event {
      :key(:up, _) => ui.scroll_by("ranking", -1)
      :key(:down, _) => ui.scroll_by("ranking", 1)
      :key(:page_up, _) => ui.scroll_by("ranking", -page_rows)
      :key(:page_down, _) => ui.scroll_by("ranking", page_rows)
      :key(:home, _) => ui.scroll_to("ranking", 0)
      :key(:end, _) => ui.scroll_to("ranking", places)
      else => return false
    }

    true
  })
}

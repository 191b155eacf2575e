import time { Date }
import ./calendar { Day }
import ./classes { Class }
import ./schedules { Season }
import ./testing/examples { december }

fn line(id: Str, day: Int, name: Str? = none, class: Class = :standard) -> Line {
  Line { id, name: name else id, class, date: december(day) }
}

fn poster_of(lines: List<Line>, arrive_by: Day = december(24)) -> Poster {
  Poster { season: Season { office: "Here", holiday: "Christmas", arrive_by }, lines }
}

test "a correction has each kind of difference, and nothing that's the same" {
  published = poster_of([line("same", 1), line("moved", 2), line("removed", 3), line("renamed", 4)])
  draft = poster_of(
    [line("renamed", 4, "New"), line("added", 5), line("moved", 6), line("same", 1)],
    december(23),
  )
  correction = between(published, draft)
  expect correction.moved
    == [Move { id: "moved", title: "moved", from: december(2), to: december(6) }]
  expect correction.added == [line("added", 5)] and correction.removed == [line("removed", 3)]
  expect correction.renamed == [Rename { id: "renamed", from: "renamed", to: "New" }]
  expect correction.count() == 5 and between(draft, draft).count() == 0
}

test "a mark lasts until its date moves again, or the holiday is over" {
  first = poster_of([line("a", 20), line("b", 20), line("c", 20)])
  second = poster_of([line("a", 16), line("b", 17), line("c", 20)])
  third = poster_of([line("a", 16), line("b", 10), line("c", 20)])
  second_marks = marks(first, [], second)
  expect marks(second, second_marks, third).map(mark => mark.from?.day else 0) == [20, 17]

  next_year = poster_of(third.lines, Date { year: 2028, month: 12, day: 24 })
  expect marks(second, second_marks, next_year).is_empty()
}

test "marks last if the due date moves by 60 days, either way, and not if it moves by 61" {
  published = poster_of([line("a", 16), line("b", 20)])
  old_marks = marks(poster_of([line("a", 20), line("b", 20)]), [], published)
  for (shift, marked) in [(-61, ""), (-60, "ab"), (60, "ab"), (61, "")] {
    draft = poster_of([line("a", 16), line("b", 10)], december(24).plus_days(shift) else never)
    expect marks(published, old_marks, draft).map(mark => mark.id).join("") == marked
  }
}

test "a date that moves back is marked as changed from the date in between" {
  (first, second) = (poster_of([line("a", 20)]), poster_of([line("a", 16)]))
  expect marks(second, marks(first, [], second), first)
    == [Move { id: "a", title: "a", from: december(16), to: december(20) }]
}

test "a mark stays with its name, or else follows a renaming" {
  first = poster_of([line("a", 20, "Holm"), line("b", 23, "Mainland")])
  second = poster_of([line("a", 16, "Holm"), line("b", 23, "Mainland")])
  old_marks = marks(first, [], second)
  swapped = poster_of([line("b", 16, "Holm"), line("a", 23, "Mainland")])
  expect marks(second, old_marks, swapped).map(mark => (mark.id, mark.from?.day else 0))
    == [("b", 20)]
  renamed = poster_of([line("a", 16, "Great Holm"), line("b", 23, "Mainland")])
  expect marks(second, old_marks, renamed) == old_marks
}

// ## Classes

test "dates of different classes are never compared" {
  published = poster_of([line("a", 8, class: :economy), line("a", 14)])
  draft = poster_of([line("a", 10), line("a", 22, class: :express)])
  correction = between(published, draft)
  moved = Move { id: "a", title: "a Standard", from: december(14), to: december(10) }
  expect correction.moved == [copy moved] and marks(published, [], draft) == [moved]
  expect correction.added == draft.lines[1..] and correction.removed == published.lines[..1]
  expect correction.count() == 3
}

test "a renaming counts once, however many classes it touches" {
  published = poster_of(Class.all.map(class => line("a", 14, class: class)))
  renamed = poster_of(Class.all.map(class => line("a", 14, "New", class)))
  expect between(published, renamed).count() == 1

  // It's still a renaming if no class lasts through it.
  replaced = between(poster_of([line("a", 14)]), poster_of([line("a", 22, "New", :express)]))
  expect replaced.renamed.size == 1 and replaced.count() == 3
}

test "a name that lacked a class has no earlier date in it, whatever its id had" {
  published = poster_of([line("a", 14, "France"), line("b", 20, "Holm", :express)])
  draft = poster_of([line("b", 22, "France", :express)])
  expect between(published, draft).moved.is_empty() and marks(published, [], draft).is_empty()
}

test "each class keeps its own mark" {
  first = poster_of([line("a", 14), line("a", 22, class: :express)])
  second = poster_of([line("a", 14), line("a", 21, class: :express)])
  third = poster_of([line("a", 8, class: :economy)] + second.lines)
  expect marks(second, marks(first, [], second), third).map(it => (it.class, it.from?.day else 0))
    == [(:express, 22)]
}

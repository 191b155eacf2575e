import ./testing/examples { december }

fn entry(name: Str, date: Date?) -> Entry { Entry { line: Line { id: name, name, date } } }

test "destinations that share a date are grouped, earliest first, and those with none are last" {
  groups = group_by_date([
    entry("a", december(20)), entry("b", none), entry("c", december(3)), entry("d", december(20)),
  ])
  expect groups.map(group => group.entries.map(it => it.line.name).join("")) == ["c", "ad", "b"]
  expect group_by_date([]).is_empty()
}

const names: List<Text> = ["a", "b", "c"]

// These are at the edges of their blocks.
const edges: List<Serial> = [0, 1, 63, 64, 127, 128, 10_000]

type Name = Int where 0 <= it < 3
type Edge = Int where 0 <= it < 7
type Edit = add(Name, Edge) | pass_on(from: Name, to: Name) | clear(Name) | forget(Edge)

test "marks agree with a plain set of pairs, and leave nothing behind" (edits: List<Edit>) {
  var marks = Marks.new(), pairs = Set<(Name, Serial)>()
  for next in edits {
    match next {
      :add(name, edge) => {
        marks.add(names[name], edges[edge])
        pairs.add((name, edges[edge]))
      }
      :pass_on(from, to) => {
        marks.add_all(names[to], marks.on(names[from]))
        pairs.extend(pairs.keys().filter(pair => pair.0 == from).map(pair => (to, pair.1)))
      }
      :clear(name) => {
        expect marks.clear(names[name]).list().sorted()
          == edges.filter(serial => pairs.has((name, serial)))
        pairs.retain(pair => pair.0 != name)
      }
      :forget(edge) => {
        marks.forget(edges[edge])
        pairs.retain(pair => pair.1 != edges[edge])
      }
    }

    for serial in edges {
      marked = pairs.keys().filter(pair => pair.1 == serial).map(pair => names[pair.0]).sorted()
      expect marks.names_with(serial).sorted() == marked
      expect names.filter(name => marks.has(name, serial)) == marked
      expect names.filter(name => marks.on(name).has(serial)) == marked
    }
  }

  for serial in edges { marks.forget(serial) }
  expect marks == Marks.new()
}

test "ten thousand marks on one name take little room" {
  var marks = Marks.new()
  for serial in 0..10_000 { marks.add("a", serial) }
  expect bytes.encode(marks).size < 3000
}

test "forgotten marks don't come back, from a snapshot or when their serial is used again" {
  var marks = Marks.new()
  for name in names {
    for serial in [1, 2, 65, 66] { marks.add(name, serial) }
  }

  for serial in [1, 65] { marks.forget(serial) }
  expect marks.forgotten.list() == [1, 65]
  if each(false, true) {
    marks = bytes.try_decode<Marks>(bytes.encode(marks)) else panic("it was just written")
  }

  marks.add("a", 65)
  expect names.map(name => marks.on(name).list().sorted()) == [[2, 65, 66], [2, 66], [2, 66]]
}

test "an outcome that stays on record doesn't keep its neighbor's many names" {
  var marks = Marks.new()
  for i in 0..100 { marks.add("kept{i}", 1) }
  for i in 0..1000 { marks.add("tainted{i}", 2) }
  expect marks.forget(2).size == 1000 and marks.by_name.size == 100
}

// What several files of tests use.
import ./entry { Change, Id, Number, Record, Seq }
import ./registry { Registry }

pub fn put(id: Id, number: Number?) -> Change {
  Change { id, record: Record { number, title: "x" } }
}

// Commits an entry whose number is N and then its ID.
pub fn add_entry(edit registry: Registry, id: Id) -> Seq {
  registry.begin()
  registry.put(id, Record { number: "N{id}", title: "x" })
  registry.commit()
}

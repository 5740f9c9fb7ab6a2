test "a list takes at least as many bytes as its entries are said to" (cells: List<Cell>) {
  without = json.encode(Filter { conditions: [Condition { field_id: 1, test: :one_of([]) }] })
  filter = Filter { conditions: [Condition { field_id: 1, test: :one_of(cells) }] }
  expect json.encode(filter).size - without.size >= cells.sum(cell => least_bytes(cell))
}

test "the shortest entry with words takes just the bytes that it's said to" {
  without = json.encode(Filter { conditions: [Condition { field_id: 1, test: :one_of([]) }] })
  filter = Filter { conditions: [Condition { field_id: 1, test: :one_of([:set_aside("")]) }] }
  expect json.encode(filter).size - without.size == least_wrapping
}

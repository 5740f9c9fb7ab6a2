test "a list takes at least as many bytes as its entries are said to" (cells: List<Cell>) {
  without = json.encode(Filter { conditions: [Condition { field_id: 1, test: :one_of([]) }] })
  filter = Filter { conditions: [Condition { field_id: 1, test: :one_of(cells) }] }
  expect json.encode(filter).size - without.size >= cells.sum(cell => least_bytes(cell))
}

import ./helpers { class, pool, studied }

fn entries_of(node: Node, beside: Node) -> List<List<Entry>> {
  study = studied(pool(0, "Book", [node, beside]))
  triangle_of(node, study.method).map(row => row.entries.map(((_, entry)) => entry))
}

fn vans() -> Node { class(1, "Vans", 2025, [[100, 150], [200]]) }

test "an empty pool has no figures, and isn't projected to pay nothing" {
  expect entries_of(pool(2, "Empty", []), vans()) == [[:missing, :missing], [:missing, :future]]
}

test "a pool's year isn't projected from just the classes that have it" {
  motor = pool(2, "Motor", [vans(), class(3, "Taxis", 2025, [[10, 30]])])
  expect entries_of(motor, pool(4, "Empty", []))
    == [[:known(110_00), :known(180_00)], [:missing, :future]]
}

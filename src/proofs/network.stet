// Why the counting sort loses no connection, and leaves each cell's in order of delay.
part of network

// Each cell's range has just the room for its links.
spec fn makes_room(starts: [u32], links: [Link]) -> Bool {
  starts.first() == 0 and every cell in 0..starts.size - 1 {
    starts[cell + 1] == starts[cell] + leaving(links, cell).size
  }
}

// Each cell's range begins with its links, in their order.
spec fn holds(connections: [Connection], starts: [u32], links: [Link]) -> Bool {
  every cell in 0..starts.size - 1 {
    every index in Int(starts[cell])..starts[cell] + leaving(links, cell).size {
      index < connections.size
        and connections[index].from(cell) == leaving(links, cell)[index - starts[cell]]
    }
  }
}

// The state of the sort once it has placed `links`. A cell that ran over its range would overwrite
// the next one's, but it would then stay over, and `makes_room` says that none is at the end.
spec fn is_placed(
  connections: [Connection],
  starts: [u32],
  next_free: [u32],
  links: [Link],
) -> Bool {
  next_free.size == starts.size
    and next_free.last() is some(end)
    and end == connections.size
    and (every cell in 0..starts.size - 1 {
      next_free[cell] == starts[cell] + leaving(links, cell).size
    })
    and (holds(connections, starts, links)
      or any cell in 0..starts.size - 1 { next_free[cell] > starts[cell + 1] })
}

spec fn is_by_delay(links: [Link]) -> Bool {
  every later in 0..links.size {
    every earlier in 0..later { links[earlier].delay <= links[later].delay }
  }
}

proof fn delays_stay_sorted(layers: [Layer], projections: [Projection], cell: Int) {
  require every at in 1..projections.size { projections[at - 1].delay <= projections[at].delay }
  claim is_by_delay(leaving(links_of(layers, projections), cell))
  claim every link in leaving(links_of(layers, projections), cell) {
    link.delay <= (projections.last()?.delay else 1)
  }

  if projections.last() is some(last) {
    rest = projections[..projections.size - 1]
    delays_stay_sorted(layers, rest, cell)
  }
}

proof fn same_rows_same_links(layers: [Layer], sorted: [Projection], given: [Projection]) {
  require is_permutation(sorted, given)
  claim is_permutation(links_of(layers, sorted), links_of(layers, given))

  prove every link: Link {
    links_of(layers, sorted).count_of(link) == links_of(layers, given).count_of(link)
  } by {
    // Both counts are sums over the rows, and a sum ignores their order.
    count_by_rows(layers, sorted, link)
    count_by_rows(layers, given, link)
  }
}

proof fn count_by_rows(layers: [Layer], projections: [Projection], link: Link) {
  claim links_of(layers, projections).count_of(link)
    == projections.sum(projection => projection.links(layers).count_of(link))

  if projections.size > 0 {
    count_by_rows(layers, projections[..projections.size - 1], link)
  }
}

import graph { Graph }

fn log_of(spans: [(Int, Int)], cleanings: [Int]) -> EquipmentLog {
  var log = EquipmentLog { cleanings: cleanings.map(time => Moment.from_seconds(time)) }
  for lot, (start, end) in spans {
    log.uses.push(Use {
      equipment: 0,
      lot: u32(lot),
      start: Moment.from_seconds(start),
      end: Moment.from_seconds(end),
    })
  }

  log.sort()
  log
}

// Each use has its own lot, numbered from 0.
fn links(spans: [(Int, Int)], cleanings: [Int]) -> Text {
  log = log_of(spans, cleanings)
  log.pairs().map(link => "{log.uses[link.source].lot}>{log.uses[link.target].lot}").join(" ")
}

test links {
  [], [1]                             => ""
  [(1, 2), (4, 5), (7, 8)], []        => "0>1 1>2"
  [(1, 2), (4, 5), (7, 8)], [6]       => "0>1"
  [(7, 8), (4, 5), (1, 2)], [9, 3, 0] => "1>0"
  [(1, 2), (4, 5)], [2, 4]            => "0>1"  // Both cleanings tie with a use.
  [(1, 5), (3, 8)], [4]               => "0>1 1>0"
  [(1, 1), (1, 1)], [1]               => "0>1 1>0"
  [(1, 7), (2, 3), (8, 9)], [5]       => "0>1 1>0 0>2"  // Lot 0 was still inside at the cleaning.
}

type Time = Int where 0 <= it <= 12
type Length = Int where 0 <= it <= 4
type Spans = List<(Time, Length)> where it.size <= 8

test "the links reach as far as a link for every pair would" (spans: Spans, cleanings: [Time]) {
  log = log_of(
    spans.map(((start, length)) => (Int(start), start + length)),
    cleanings.map(time => Int(time)),
  )

  every_pair = Graph.of(log.uses, (edit graph, source) => {
    for index, target in log.uses {
      is_cleaned = log.cleanings.any(time => source.end < time < target.start)
      if source.start <= target.end and not is_cleaned { graph.add(index) }
    }
  })

  edges = log.pairs().map(link => (Int(link.source), Int(link.target)))
  linked = try Graph.from_edges(spans.size, edges)
  for use in 0..spans.size { expect linked.reached([use]) == every_pair.reached([use]) }
}

import ./fixtures { day, onward, span }

fn sold_while_away() -> List<Lane> {
  [
    Lane {
      title: "Owner",
      bars: [
        Bar { span: span("2024-01-01", "2024-07-01"), stroke: :owned, label: "Ann" },
        Bar { span: onward("2024-07-01"), stroke: :owned, label: "Bo" },
      ],
    },
    Lane {
      title: "Custody",
      bars: [
        Bar { span: span("2024-01-01", "2024-04-01"), stroke: :held, label: "Halden Gallery" },
        Bar { span: span("2024-04-01", "2024-04-01"), stroke: :travel },
        Bar { span: onward("2024-04-01"), stroke: :held, label: "Museum" },
      ],
    },
  ]
}

test "the lanes line up under one calendar, and a journey of one day shows" {
  var frame = Frame.new((46, 5))
  draw(
    edit frame,
    sold_while_away(),
    Window { first: day("2024-01-01"), size: 360 },
    day("2024-12-20"),
    day("2024-07-01"),
  )
  expect frame.text().lines().map(line => line.trim_end()) == [
    "          2024     Apr      Jul      Oct",
    "          ┬────────┬────────┬────────┬─today ▼",
    "Owner     ┣Ann━━━━━━━━━━━━━━┣Bo━━━━━━━━━━━━━━━",
    "Custody   ┣Halden …»┣Museum━━━━━━━━━━━━━━━━━━━",
    "                            ▲ 2024-07-01",
  ]
}

test "a loan until 9999 doesn't stretch the overview" {
  var lanes = sold_while_away()
  lanes[1].bars.push(Bar { span: span("2024-04-01", "9999-12-31"), stroke: :shown })
  expect overview(lanes, day("2025-01-01")) == overview(sold_while_away(), day("2025-01-01"))
}

test "the marked day stays in view at any zoom" (times: u8, marked: i16) {
  expect overview(sold_while_away(), day("2025-01-01")).zoomed(times, marked).span().has(marked)
}

test "any days can be drawn at any width" (
  first: time.DayNumber,
  last: time.DayNumber,
  today: time.DayNumber,
  columns: u8,
  times: u8,
  stroke: Stroke,
) {
  lanes = [
    Lane { title: "Owner", bars: [Bar { span: Span { first, last }, stroke, label: "原田 芽衣" }] },
  ]
  var frame = Frame.new((Int(columns), 4))
  draw(edit frame, lanes, overview(lanes, today).zoomed(times, first), today, first)
}

test "a reservation's name goes inside its bar if it fits, and otherwise wherever there's room" {
  (bars, drawn): (List<(Int, Int)>, Str) = each(
    ([(4, 15)], "    ▓Coastlines▓"),
    ([(14, 15)], "   Coastlines ▓▓"),
    ([(2, 3)], "  ▓▓ Coastlines"),
    ([(0, 1), (16, 17)], "▓▓ Coastlines   ▓▓ Coastlines"),
    ([(0, 1), (9, 10), (28, 29)], "▓▓ Coast…▓▓ Coastlines Coa… ▓▓"),
  )
  var plot = Frame.new((30, 1))
  reserved = bars.map(((first, last)) => {
    Bar { span: Span { first, last }, stroke: :reserved, label: "Coastlines" }
  })

  draw_bars(edit plot, 0, reserved, Window { first: 0, size: 30 })
  expect plot.text().trim_end() == drawn
}

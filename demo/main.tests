expect parse_request(["2.5"]) == Request { time: 2500ms, budget: none }
expect parse_request(["2", "40"]) == Request { time: 2s, budget: 40 }
expect parse_request([]) is none and parse_request(["soon"]) is none
expect parse_request(["2", "-1"]) is none and parse_request(["2", "1", "1"]) is none

test "the picture has a background, and a shape for each particle in the budget" {
  svg = picture(Request { time: 2500ms, budget: 300 }).text()
  expect svg.count("<line") + svg.count("<circle") + svg.count("<rect") == 1 + 300
}

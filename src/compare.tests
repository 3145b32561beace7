import ./windows { Window }

const first = Tally { window: Window { end: 10, customer: 0 }, count: 3 }
const second = Tally { window: Window { end: 20, customer: 0 }, count: 3 }
const miscounted = Tally { ..first, count: 4 }

expect differences([first, second], [second, first]).is_empty()
expect differences([first, second], [first]) == Map.of_pairs([(second, -1)])
expect differences([first], [first, first]) == Map.of_pairs([(first, 1)])
expect differences([first], [miscounted]) == Map.of_pairs([(first, -1), (miscounted, 1)])

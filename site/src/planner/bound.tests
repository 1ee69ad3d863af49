import ../rules/samples { sample }

expect fewest_hosts(sample([10, 10], [])) == 0
expect fewest_hosts(sample([10, 10, 20], [(0, 7), (1, 7), (2, 6)])) == 1
expect fewest_hosts(sample([10, 10, 20], [(0, 7), (1, 7), (2, 7)])) == 2
expect fewest_hosts(sample([9, 9, 9], [(0, 1), (1, 1), (2, 1)], [(0, 1), (1, 2)])) == 2
expect fewest_hosts(sample([9, 9, 9], [(0, 1), (1, 1), (2, 1)], [(0, 1), (1, 2), (2, 0)])) == 3

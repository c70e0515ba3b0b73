"""Calls network.stet from Python."""
import unittest

import stet_network as network
from stet_network import InvalidTree, Link, Mark, RoundMark, UnknownNode


def links(*roads):
    return [Link(from_=start, to=end, length=length) for start, end, length in roads]


class Crossing(unittest.TestCase):
    def test_links_go_in_and_marks_come_out(self):
        roads = links((0, 1, 4), (1, 2, 3), (2, 3, 2), (1, 4, 4), (2, 5, 0), (4, 6, 6))
        with network.build(7, roads) as town:
            for depot in 0, 2, 4:
                network.open_depot(town, depot)

            self.assertEqual(network.five(town, 1), [Mark(2, 3), Mark(0, 4), Mark(4, 4)])
            self.assertEqual(network.nearest(town, 6), Mark(node=4, distance=6))
            self.assertEqual(
                network.nearest_to_round(town, [6, 3]), RoundMark(node=2, distance=2, stop=3)
            )

    def test_refused_links_say_why(self):
        with self.assertRaises(InvalidTree.negative_length) as caught:
            network.build(3, links((0, 1, 4), (1, 2, -1)))

        self.assertEqual(caught.exception.link, 1)
        self.assertEqual(str(caught.exception), "link 1 has a negative length")

    def test_an_unknown_node_is_named(self):
        with network.build(1, []) as town, self.assertRaises(UnknownNode) as caught:
            network.nearest(town, 7)

        self.assertEqual(caught.exception.node, 7)


unittest.main()

# Drain and Rebalance Disks

An HTTP file store that spreads copies across unequal disks in separate enclosures, and moves them
in small steps when a disk is added or retired.

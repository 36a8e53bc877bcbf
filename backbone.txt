# A sample backbone. Each line is a link: two cities, and the circuits between them.
Boston   Chicago  2
Boston   Atlanta  4
Atlanta  Chicago  4
Atlanta  Denver   12
Chicago  Denver   24
Denver   Seattle  12

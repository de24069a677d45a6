expect verdict([8, 5, 60], :amber) == :misleading
expect verdict([5, 5, 6], :beryl) == :misleading
expect verdict([12, 26, 26], :beryl) == :even
expect verdict([1, 1, 1], :coral) == :even
expect verdict([5, 5, 6], :coral) == :plain
expect verdict([1, 0, 0], :amber) == :plain

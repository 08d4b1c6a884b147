.row input { flex: 1 1 16rem; width: auto }

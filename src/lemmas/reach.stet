// The lemma by which `reachable` ends.

part of wallgrid

proof fn no_more_than_all_cells(cells: Set<Cell>, width: Size, height: Size) {
  require every cell in cells { 0 <= cell.x < width and 0 <= cell.y < height }
  claim cells.size <= width * height

  pigeonhole_in_range(cells.keys(), cell => cell.y * width + cell.x, 0, width * height)
}

// The syllabary in its usual rows and columns, with the caller's button for each character.
import ../rules/chart { Character }

pub view ChartGrid(label: Str, tile: view(Character)) {
  <div class="chart-grid" role="group" aria-label={label}>
    for i, row in chart.rows key i {
      for j, cell in row key j {
        <div class="cell">
          for character in cell.characters { tile(character) }
        </div>
      }
    }
  </div>
}

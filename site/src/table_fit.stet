// Makes the table of customers fit its panel, however long the releases are (rule 16). The sums are
// all in table_fit.css, which needs only the length of the longest release.
import ./shown

live longest_release = shown.labels.releases.values().map(it => it.size).max() else 0

// This goes around all the panels, since the table takes any room that it needs from the grid.
pub view TableFit(children: view(), ...div) {
  <div class="table-fit" style.--release-length={@longest_release} ...>children()</div>
}

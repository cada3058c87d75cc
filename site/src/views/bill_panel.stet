// What the year costs, and the chiller that it takes.
import ./sizing { SizingTable }

pub view BillPanel() {
  <section class="bill">
    <h2>"The year's bill"</h2>
    <SizingTable/>
  </section>
}

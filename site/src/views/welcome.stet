// What a newcomer sees under the first question, until she starts on it.
import ../rules/address { Address }
import ./bits { BitRow, Legend }

pub view Welcome() {
  <section class="panel welcome">
    <h2>"A subnet is a block of addresses with the same leading bits"</h2>
    <p>"For example, the two below match in their first 28 bits, so they share a /28."</p>
    <div class="rows">
      <BitRow label="Monitor" address={Address(10, 20, 9, 33)} prefix={28}/>
      <BitRow label="Printer" address={Address(10, 20, 9, 46)} prefix={28}/>
      <Legend/>
    </div>
    <p class="muted">
      "Work each question in your head. If you miss, the page compares your answer with the bits, "
      "looks for the step that slipped, and asks just that step in smaller questions."
    </p>
  </section>
}

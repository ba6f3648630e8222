// The fields for a quote's lines and terms, with its running total.
import editing { Draft }
import icons { Icon }
import widgets/combobox
import ../../share/comparison { PartPrices }
import ../../share/pricing { Line, Usd }
import ../../src/bids { Bid }
import ../../src/parts
import ./labels { dollars }
import ./price_table
import ../../src/texts { Note }

pub view OfferFields(edit lines: Draft<List<Line>>, edit terms: Draft<Note>, rivals: List<Bid>) {
  live rival_prices = price_table.compare(rivals)
  live total = @lines.sum(line => amount_of(line) else 0)

  <div class="lines">
    <div class="line line-titles wide-only" aria-hidden="true">
      <span>"Part"</span>
      <span>"Description"</span>
      <span>"Quantity"</span>
      <span>"Unit price"</span>
      <span>"Amount"</span>
    </div>
    for i, line in @lines {
      <div class="line">
        // allow(old-index): a suggestion is written to its line as it's picked, with no wait.
        <LineFields line={edit @lines[i]} number={i + 1}/>
        <button
          type="button"
          class="ghost icon"
          aria-label="Remove line {i + 1}"
          on.click={_ = @lines.remove(i)}
        >
          <Icon name={icons.x}/>
        </button>
        if price_warning(line, @rival_prices) is some(warning) {
          <small class="line-warning danger">{warning}</small>
        }
      </div>
    }
  </div>
  <div class="row">
    <button type="button" on.click={@lines.add().id.set(Random.below(1 << 50))}>
      <Icon name={icons.plus}/>"Add a part"
    </button>
    <p class="grand-total end">"Total " <strong>{dollars(@total)}</strong></p>
  </div>
  <div>
    <label>
      "Terms"
      <textarea
        value={edit @terms}
        placeholder="Lead time, freight, exclusions. These are printed on the quote."
      ></textarea>
    </label>
  </div>
}

// It's none until the quantity and the price have both been entered.
fn amount_of(line: Draft<Line>) -> Usd? {
  Usd(try line.unit_price.value()) * (try line.quantity.value())
}

fn price_warning(line: Draft<Line>, rival_prices: [PartPrices]) -> Text? {
  (key, price) = (pricing.part_key(line.part.text()), try line.unit_price.value())
  part = try rival_prices.first_where(it => pricing.part_key(it.part) == key)
  others = part.levels()
    .filter(((given, _)) => given != price)
    .map(((given, names)) => Text("{dollars(given)} ({names.join(", ")})"))
  if others.is_empty() { return none }
  "Rivals were given {others.join(" and ")}."
}

view LineFields(edit line: Draft<Line>, number: Int) {
  <div><PartField line={edit @line} number={number}/></div>
  <div>
    <input
      aria-label="Description {number}"
      placeholder="Description"
      value={edit @line.description}
    />
  </div>
  <div>
    <input
      aria-label="Quantity {number}"
      placeholder="Quantity"
      inputmode="numeric"
      value={edit @line.quantity}
    />
  </div>
  <div>
    <input
      aria-label="Unit price {number}"
      placeholder="Price"
      inputmode="decimal"
      value={edit @line.unit_price}
    />
  </div>
  <span class="line-amount">{amount_of(@line).map(amount => dollars(amount)) else ""}</span>
}

view PartField(edit line: Draft<Line>, number: Int) {
  var typed = ""
  live suggestions = Server.parts.suggest(@typed)

  fn pick(earlier: Line) {
    @line.part.set(earlier.part)
    @line.description.set(earlier.description)
    if @line.unit_price.text().is_blank() { @line.unit_price.set(earlier.unit_price) }
    @typed = ""
  }

  <combobox.Combobox
    aria-label="Part {number}"
    placeholder="Part number"
    form-part={edit @line.part}
    text={@line.part.text()}
    options={@suggestions else []}
    popup_class="part-options"
    on.input={
      @typed = value
      editing.enter(edit @line.part, value)
    }
    on.pick={pick(value)}
  >
    view row(earlier) {
      <div class="titled"><span>{earlier.part}</span><small>{earlier.description}</small></div>
      <small class="muted">"last at {dollars(earlier.unit_price)}"</small>
    }
  </combobox.Combobox>
}

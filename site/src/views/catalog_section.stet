// The part of the page that shows My catalog, and the buttons elsewhere that lead to it.
import icons { Icon }
import ../catalog_state
import ../my_catalog { capacity }
import ../svg_files
import ../workshop
import ./cards { Cards }
import ./family_portrait { FamilyPortrait }
import ./paper
import ./parts_table { FamilyTable }

pub view KeepButton() {
  <button class="keep" on.click={catalog_state.change(:keep(workshop.character), event)}>
    <Icon name={icons.heart}/>"Keep this robot"
  </button>
}

pub view CatalogButton() {
  live count = catalog_state.catalog.entries.size

  <button
    class="ghost to-catalog"
    aria-label="My catalog"
    on.click={
      Window.scroll_to("my-catalog")
      Window.focus("my-catalog")
    }
  >
    <Icon name={icons.book_heart}/><span>"My catalog"</span>
    if @count > 0 { <b>"{@count}"</b> }
  </button>
}

pub view CatalogSection() {
  live count = catalog_state.catalog.entries.size

  <section class="my-catalog" aria-labelledby="my-catalog">
    <header>
      <h2 id="my-catalog" tabindex="-1">"My catalog"</h2>
      <p class="count">"{@count} of {capacity} robots"</p>
      if not catalog_state.members.is_empty() {
        <button on.click={download()}><Icon name={icons.download}/>"Save the family as SVG"</button>
        <button on.click={paper.print(:book)}>
          <Icon name={icons.printer}/>"Print my catalog"
        </button>
      }
    </header>
    if @count == 0 {
      <p class="invitation">
        "Nobody lives here yet. Make a robot that you like, and press “Keep this robot” under its portrait to start a family."
      </p>
    }
    <Cards/>
    if not catalog_state.members.is_empty() {
      <FamilyPortrait members={catalog_state.members}/>
      <FamilyTable lines={catalog_state.lines}/>
    }
  </section>
}

fn download() {
  Files.download(
    Files.from_bytes(
      "My robot family.svg",
      "image/svg+xml",
      svg_files.family_file(catalog_state.members),
    )
  )
}

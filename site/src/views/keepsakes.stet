// The ways to take a robot away with you.
import browser
import icons { Icon }
import router
import widgets/toasts
import ../svg_files
import ../workshop
import ./catalog_section { CatalogButton }
import ./paper

action copy_link() {
  skip if running

  if await Clipboard.write("{window.origin}{router.url}") {
    toasts.show("The link to your robot has been copied.", kind: :success)
  } else {
    toasts.show("This browser wouldn't copy it. The link is in the address bar.", kind: :warning)
  }
}

fn download() {
  file = svg_files.robot_file(workshop.design.robot, workshop.name, workshop.paint)
  Files.download(Files.from_bytes("{workshop.name}.svg", "image/svg+xml", file))
}

pub view Keepsakes() {
  <div class="keepsakes">
    <button class="ghost" on.click={copy_link()}>
      <Icon name={icons.link}/><span>"Copy link"</span>
    </button>
    <button class="ghost" on.click={download()}>
      <Icon name={icons.download}/><span>"Save as SVG"</span>
    </button>
    <button class="ghost" on.click={paper.print(:robot)}>
      <Icon name={icons.printer}/><span>"Print"</span>
    </button>
    <CatalogButton/>
  </div>
}

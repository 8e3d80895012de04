import ./parts { Part }
import ./views/drawing { PartIcon }

view Page() {
  <main>
    for part in Part.all {
      <figure><PartIcon part={part} paint={:mint}/><figcaption>{part.label}</figcaption></figure>
    }
  </main>
}

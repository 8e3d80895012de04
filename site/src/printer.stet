// The browser's print dialog. A test can't see that, so it's behind a port which a test can watch.

pub port Printer {
  print()
}

pub data BrowserPrinter {}

pub BrowserPrinter is Printer {
  fn print(self) {
    claim Window.print.calls.size == 1

    Window.print()
  }
}

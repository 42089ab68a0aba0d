// The clipboard is behind a port of the page's own, since a test can't make the browser's refuse.

pub port Copier {
  write(text: Str) within forever -> copied | refused
}

pub data BrowserCopier {}

pub BrowserCopier is Copier {
  fn write(self, text: Str) -> Copier.write {
    claim before Clipboard.write(copied) { copied == text }
    claim (result is :copied) == (Clipboard.write returned true)

    if await Clipboard.write(text) { :copied } else { :refused }
  }
}

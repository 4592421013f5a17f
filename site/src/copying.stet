// Makes a link to this page, and copies it.
import browser
import widgets/toasts

// A test can't make the browser's clipboard refuse, so it provides this instead.
pub port Copier {
  write(text: Str) within 1m -> copied | refused
}

pub data BrowserCopier {}

pub BrowserCopier is Copier {
  fn write(self, text: Str) -> Copier.write {
    if await Clipboard.write(text) { :copied } else { :refused }
  }
}

// All of a link that comes before its fragment.
pub fn link_start() -> Text { "{window.location.href.cut('#').0}#" }

// Says so if the link is copied. Otherwise it returns false, for the caller to offer it by hand.
pub fn copy_link(link: Text) -> Bool {
  is_copied = await Copier.write(link) is :copied
  if is_copied { toasts.show("Link copied.", kind: :success) }
  is_copied
}

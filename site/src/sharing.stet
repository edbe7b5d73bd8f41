// The link to the draft, which is on show from Share until the draft changes or is left.
import browser
import ./journey
import ./rules/catalog
import ./workshop

// This is a port so that a test can refuse, as a browser may.
pub port Copier {
  write(text: Str) within 10m -> copied | refused
}

pub data BrowserCopier {}

pub BrowserCopier is Copier {
  fn write(self, text: Str) -> Copier.write {
    if await Clipboard.write(text) { :copied } else { :refused }
  }
}

pub data Shared { link: Text, note: Text }

pub var shared: Shared? = none

pub live can_share = workshop.verdict is some(verdict) and verdict.can_be_won()

pub action share() {
  restart if running

  if not @can_share { return }
  page = "{window.location.origin}{window.location.pathname}"
  link = "{page}?puzzle={catalog.handmade_id(workshop.draft)}"
  @shared = Shared { link, note: "Here's its link." }
  note: Text = if (await Copier.write(link)) is :copied {
    "The link has been copied."
  } else {
    "This browser wouldn't copy the link, so copy it from here."
  }

  @shared = Shared { link, note }
}

task forget_link {
  restart on workshop.draft, journey.is_building

  share.stop()
  @shared = none
}

// Names for the parts of the page that several tests use.
import test_tabs { css }

pub fn square(upgrade: Str) -> Text { css("[data-upgrade='{upgrade}']") }

pub fn choice(label: Str) -> Text { css("[data-choice='{label}']") }

pub fn headline() -> Text { css("#headline strong") }

// Which dialog is open.

pub type Overlay = puzzles

pub var shown: Overlay? = none

pub fn show(overlay: Overlay) { @shown = overlay }

pub fn close() { @shown = none }

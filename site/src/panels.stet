// Which dialog is open.

pub type Panel = streets | workshop | help | copy_by_hand(title: Text, link: Text)

pub var current: Panel? = none

pub fn open(panel: Panel) { @current = panel }

pub fn close() { @current = none }

// Which dialog is open.

pub type Panel = streets | workshop | help

pub var current: Panel? = none

pub fn open(panel: Panel) { @current = panel }

pub fn close() { @current = none }

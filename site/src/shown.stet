// The records that the page is showing.
import ./sample

pub var dataset = sample.tallyhouse

pub live vendor = @dataset.vendor
pub live span = @dataset.span

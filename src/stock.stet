// The rule for taking boxes from one lot.
import ./orders { Line, LotId, Quantity, Refusal, Version }

pub type Lot { pub readonly shade: Text, pub readonly boxes: Int, pub readonly version: Version }
  // No count falls below zero.
  claim @boxes >= 0

Lot is Equal

pub type Count = Int where it >= 0

// What a clerk is told of a lot.
pub data Reading { lot: LotId, boxes: Count, version: Version }

pub fn Reading.line(self, boxes: Quantity) -> Line { Line { lot: @lot, boxes, version: @version } }

pub fn Lot.new(shade: Str, boxes: Count) -> Lot { Lot { shade, boxes, version: 0 } }

pub spec fn Lot.can_fill(self, shade: Str, line: Line) -> Bool {
  line.version == @version and shade == @shade and line.boxes <= @boxes
}

pub spec fn Lot.is_true_reason(self, shade: Str, line: Line, reason: Refusal) -> Bool {
  match reason {
    :outdated(read, current) => read == line.version and current == @version and read != current
    :wrong_shade => shade != @shade
    :short(has) => line.version == @version and has == @boxes and has < line.boxes
  }
}

// Returns why this lot can't fill the line of an order for `shade`, or none if it can.
pub fn Lot.refusal(self, shade: Str, line: Line) -> Refusal? {
  claim (result is none) == @can_fill(shade, line)
  claim if result is some(reason) { @is_true_reason(shade, line, reason) }

  // The shade is checked first.
  claim if shade != @shade { result == :wrong_shade }

  if shade != @shade { return :wrong_shade }
  if line.version != @version { return :outdated(line.version, @version) }
  if line.boxes > @boxes { return :short(@boxes) }
  none
}

pub fn Lot.fill(edit self, shade: Str, line: Line) {
  proved require @can_fill(shade, line)
  claim @boxes == old @boxes - line.boxes and @version == old @version + 1 and @shade == old @shade

  @boxes -= line.boxes
  @version += 1
}

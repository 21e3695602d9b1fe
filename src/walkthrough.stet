// Fills in the worksheet a cell at a time, down each column in turn, and says how each was worked
// out.
import ./change { sideways }
import ./limit { Fit }
import ./sheet { Column, Sheet }

pub table Stage | column: Column | rule: Str {
  subtract      | :difference    | "Take the measured versine from the proposed one."
  sum_once      | :first_sum     | "Add this station's difference to the Sum 1 above."
  sum_again     | :second_sum    | "Add the Sum 2 above to the Sum 1 beside it."
  double        | :shift         | "Double Sum 2 to get the sideways shift."
}

pub fn Stage.next(self) -> Stage? { Stage.all.get(Int(self) + 1) }

pub fn Stage.previous(self) -> Stage? { Stage.all.get(Int(self) - 1) }

// The cell that's being filled in.
pub data Step { stage: Stage, at: Size }

pub fn Step.next(self, station_count: Size) -> Step? {
  if @at + 1 < station_count { return Step { stage: @stage, at: @at + 1 } }
  Step { stage: try @stage.next(), at: 0 }
}

// What a cell of the worksheet has to do with a step.
pub type Role = written | operand | answer | blank

pub fn Step.role(self, column: Column, at: Size) -> Role {
  cell = (Int(column), at)
  current = (Int(@stage.column), @at)
  if cell > current { return :blank }
  if cell == current { return :answer }
  if @operands().has((column, at)) { :operand } else { :written }
}

fn Step.operands(self) -> List<(Column, Int)> {
  match @stage {
    :subtract => [(:proposed, @at), (:measured, @at)]
    :sum_once => [(:first_sum, @at - 1), (:difference, @at)]
    :sum_again => [(:second_sum, @at - 1), (:first_sum, @at - 1)]
    :double => [(:second_sum, @at)]
  }
}

// Returns two lines: the rule, and its use at this station.
pub fn Step.explain(self, sheet: Sheet) -> Text {
  rule = "Step {Int(@stage) + 1} of {Stage.all.size}: {@stage.rule}"
  "{rule}\nStation {sheet.plan.stations[@at].name}: {@equation(sheet)}{@meaning(sheet)}"
}

fn Step.equation(self, sheet: Sheet) -> Text {
  terms = @operands().map(((column, at)) => {
    // Both sums are 0 on the old track before the first station.
    value = if at < 0 { 0 } else { sheet.cell(column, at) }
    if value < 0 { "({value})" } else { "{value}" }
  })

  working = match @stage {
    :subtract => terms.join(" - ")
    :sum_once | :sum_again => terms.join(" + ")
    :double => "2 × {terms[0]}"
  }

  "{working} = {sheet.cell(@stage.column, @at)}"
}

fn Step.meaning(self, sheet: Sheet) -> Text {
  answer = sheet.cell(@stage.column, @at)
  is_last = @at == sheet.plan.size() - 1
  match @stage {
    :sum_once if is_last and answer == 0 => ", so the track ends parallel to the old line."
    :sum_once if is_last => ", so the track ends at an angle to the old line."
    :sum_again if is_last and answer == 0 => ", so the track ends on the old line."
    :sum_again if is_last => ", so the track ends off the old line."
    :double => shift_meaning(answer, sheet.fit(@at))
    else => ""
  }
}

fn shift_meaning(shift: Int, fit: Fit) -> Text {
  in_words: Text = if shift == 0 { "" } else { ", or {sideways(shift)}" }
  match fit {
    :within if shift == 0 => ", so the track stays where it is."
    :within => "{in_words}."
    :short => "{in_words}, which is short of the limit."
    :over => "{in_words}, which is over the limit."
  }
}

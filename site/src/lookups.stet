// Finds a board's parts and calls.
import ../../src/board { Board, BoardCall, BoardStretch }
import ../../src/diagnosis { Standing }
import ../../src/records { Outcome }

// One row for each part. These two go by its latest stretch alone.
pub fn latest_parts(board: Board) -> List<BoardStretch> {
  board.stretches.filter(it => it.is_latest)
}

pub fn parts_that_are(board: Board, standing: Standing) -> List<BoardStretch> {
  board.stretches.filter(part => part.is_latest and part.standing == standing)
}

// This leaves out the calls that have been retracted.
pub fn calls_that_were(board: Board, outcome: Outcome) -> List<BoardCall> {
  board.calls.filter(call => call.outcome == outcome and call.reading is not :retracted)
}

pub fn unexplained_calls(board: Board) -> List<BoardCall> {
  board.calls.filter(call => call.reading is :unexplained)
}

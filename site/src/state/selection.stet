// The selected piece, and what can be done to it.
import ./document

var selected_id: Int? = none

pub live piece = document.plan.floor.pieces.first_where(it => it.id == @selected_id)

pub fn select(id: Int?) { @selected_id = id }

// Reads the name of one cell, such as eye[3,0], and finds that cell.
import ./network { CellId, Network }
import ./source { is_name }
import ./wiring { split_end }

// `text` is as it was written. A coordinate is none if it's too large for an Int.
pub data CellName { text: Text, layer: Text, x: Int?, y: Int? }

// Returns none if it's malformed.
pub fn read_cell_name(text: Str) -> CellName? {
  (layer, x, y) = try split_end(text)
  if not (is_name(layer) and is_number(x) and is_number(y)) { return none }
  CellName { text, layer, x: x.to_int(), y: y.to_int() }
}

fn is_number(word: Str) -> Bool {
  _ = word.parse_int() catch reason { return reason == :too_large }
  true
}

pub data NoSuchCell { reason: Text }

pub fn CellName.find(self, network: Network) -> CellId fails NoSuchCell {
  position = network.find_layer(@layer)
    else fail NoSuchCell { reason: "there's no layer named '{@layer}'" }
  layer = network.layers[position]
  if @x is some(x) and @y is some(y) and 0 <= x < layer.width and 0 <= y < layer.height {
    return layer.cell_at(x, y)
  }

  fail NoSuchCell { reason: "it's outside its layer, which is {layer.width}x{layer.height}" }
}

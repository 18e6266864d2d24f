// The names of layers and of cells, such as eye[3,0]. This writes them, reads them, and finds what
// they stand for.
import ./network { CellId, Layer, Network }
import ./source { is_name }

// The caller adds where the name was written.
pub data BadName { reason: Text }

pub fn name_in_layer(cell: CellId, layer: Layer) -> Text {
  (x, y) = layer.place_of(cell)
  "{layer.name}[{x},{y}]"
}

pub fn name_in_network(cell: CellId, network: Network) -> Text {
  name_in_layer(cell, network.layers[network.layer_of(cell)])
}

// The three parts of LAYER[X,Y], whatever they hold. A row of connections writes its ends this way
// too, as in eye[x+1,y].
pub fn split_cell_name(word: Str) -> (Str, Str, Str)? {
  (layer, rest) = (try word.strip_suffix("]")).cut('[')
  (x, y) = (try rest).cut(',')
  (layer, x, try y)
}

// `text` is as it was written. A coordinate is none if it's too large for an Int.
pub data CellName { text: Str, layer: Str, x: Int?, y: Int? }

pub fn read_cell_name(text: Str) -> CellName fails BadName {
  if split_cell_name(text) is some((layer, x, y))
      and is_name(layer)
      and is_number(x)
      and is_number(y) {
    return CellName { text, layer, x: x.to_int(), y: y.to_int() }
  }

  fail BadName { reason: "expected a cell such as eye[3,0], not '{text}'" }
}

fn is_number(word: Str) -> Bool {
  _ = word.parse_int() catch reason { return reason == :too_large }
  true
}

// Returns its position in the network's layers.
pub fn find_layer(name: Str, network: Network) -> Size fails BadName {
  claim if succeeds {
    result < network.layers.size and network.layers[result].name == name
  }

  network.layer_named(name) else fail BadName { reason: "there's no layer named '{name}'" }
}

pub fn find_cell(name: CellName, network: Network) -> CellId fails BadName {
  layer = network.layers[find_layer(name.layer, network)]
  if name.x is some(x) and name.y is some(y) and 0 <= x < layer.width and 0 <= y < layer.height {
    return layer.cell_at(x, y)
  }

  fail BadName { reason: "it's outside its layer, which is {layer.width}x{layer.height}" }
}

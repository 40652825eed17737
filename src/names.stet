// Writes the names of the clusters and of the old homes on a picture of the mouth.
import colors { ColorSupport }
import extra/tui
import ./cluster { Cluster }
import ./palette { dark }
import ./vowels { Point, Vowel }

data Picture { columns: Size, rows: Size, support: ColorSupport }

// A name belongs at a place in the mouth, and a label is where it is written in the picture.
data Name { text: Text, at: Point, style: tui.Style }
data Label { column: Int, row: Int, text: Text, style: tui.Style }

// Names each cluster, and then each old home whose hearth isn't hidden by one.
pub fn write(edit frame: tui.Frame, clusters: [Cluster], support: ColorSupport) {
  picture = Picture { columns: frame.columns, rows: frame.rows, support }
  is_rich = palette.has_rich_color(support)
  var labels = picture.cluster_labels(clusters)
  for home in Vowel.all {
    if clusters.any(cluster => vowels.distance(cluster.place, home.hearth) < cluster.radius + 16) {
      continue
    }

    style = tui.Style {
      color: dark.mix(palette.of(home), 60).color(),
      background: dark.mix(palette.of(home), 12).color(),
    }

    name = Name {
      text: home.letters.lower_ascii(),
      at: home.hearth,
      style: if is_rich { style } else { tui.Style { dim: true } },
    }

    if picture.usual_label(name, labels) is some(label) { labels.push(label) }
  }

  for label in labels { frame.put(label.column, label.row, label.text, label.style) }
}

// Two labels with no gap between them would be read as one.
fn Label.touches(self, other: Label) -> Bool {
  @row == other.row
    and @column <= other.column + other.text.size
    and other.column <= @column + @text.size
}

// Names that are crowded out are placed last, so that they don't crowd out any others.
fn Picture.cluster_labels(self, clusters: [Cluster]) -> List<Label> {
  // With a row for each cluster, every name that isn't wider than the picture is written.
  claim if clusters.size <= @rows {
    every cluster in clusters {
      if 0 < cluster.name.size <= @columns { result.any(label => label.text == cluster.name) }
    }
  }

  // Each label is wholly in the picture, and touches no other.
  claim every at, label in result {
    0 <= label.row < @rows
      and 0 <= label.column
      and label.column + label.text.size <= @columns
      and every other in result[..at] {
        other.row != label.row
          or other.column + other.text.size < label.column
          or label.column + label.text.size < other.column
      }
  }

  var labels = List<Label>(), crowded_out = List<Name>()
  for cluster in clusters {
    name = @name_of(cluster)
    if @usual_label(name, labels) is some(label) {
      labels.push(label)
    } else {
      crowded_out.push(name)
    }
  }

  for done, name in crowded_out {
    invariant labels.size + crowded_out.size - done <= clusters.size
    invariant every cluster in clusters {
      if clusters.size <= @rows and 0 < cluster.name.size <= @columns {
        labels.any(label => label.text == cluster.name)
          or crowded_out[done..].any(rest => rest.text == cluster.name)
      }
    }

    if @nearest_label(name, labels) is some(label) { labels.push(label) }
  }

  labels
}

fn Picture.name_of(self, cluster: Cluster) -> Name {
  color = palette.color_of(cluster.vowel, @support)
  style = if palette.has_rich_color(@support) {
    tui.Style { color: dark.color(), background: color, bold: true }
  } else {
    tui.Style { color, reverse: true, bold: true }
  }

  Name { text: cluster.name, at: cluster.place, style }
}

// All of a label has to be in the picture, since part of a name could be taken for another.
fn Picture.has_room_for(self, label: Label, others: [Label]) -> Bool {
  0 <= label.column <= @columns - label.text.size
    and 0 <= label.row < @rows
    and not others.any(other => label.touches(other))
}

// A label that would touch another steps a row up or down, whichever is nearer.
fn Picture.usual_label(self, name: Name, others: [Label]) -> Label? {
  claim if result is some(label) { label.text == name.text and @has_room_for(label, others) }

  Name { text, at, style } = name
  column = (2 * at.x * @columns / vowels.width - text.size + 1) / 2
  own_row = at.y * @rows / vowels.height
  nearer = if at.y * @rows % vowels.height < vowels.height / 2 { -1 } else { 1 }
  for row in [own_row, own_row + nearer, own_row - nearer] {
    label = Label { column, row, text, style }
    if @has_room_for(label, others) { return label }
  }

  none
}

// Returns none if there is no room anywhere in the picture.
fn Picture.nearest_label(self, name: Name, others: [Label]) -> Label? {
  claim if result is some(label) { label.text == name.text and @has_room_for(label, others) }
  claim if others.size < @rows and 0 < name.text.size <= @columns { result is not none } by {
    some_row_is_empty(others, @rows)
  }

  var free = List<Label>()
  for row in 0..@rows {
    invariant every label in free { label.text == name.text and @has_room_for(label, others) }
    invariant if free.is_empty() and 0 < name.text.size <= @columns {
      every above in 0..row { others.any(other => other.row == above) }
    }

    for column in 0..@columns {
      invariant if free.is_empty() and name.text.size <= @columns and column > 0 {
        others.any(other => other.row == row)
      }

      label = Label { column, row, text: name.text, style: name.style }
      if @has_room_for(label, others) { free.push(label) }
    }
  }

  free.min_by(label => vowels.squared_distance(name.at, @middle_of_label(label)))
}

proof fn some_row_is_empty(labels: [Label], rows: Size) {
  claim if every row in 0..rows { labels.any(label => label.row == row) } {
    labels.size >= rows
  } by {
    pigeonhole(range_list(0, rows), row => row, labels.map(label => label.row))
  }
}

fn Picture.middle_of_label(self, label: Label) -> Point {
  Point {
    x: (2 * label.column + label.text.size) * vowels.width / (2 * @columns),
    y: (2 * label.row + 1) * vowels.height / (2 * @rows),
  }
}

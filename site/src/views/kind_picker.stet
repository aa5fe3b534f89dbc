// A field that suggests kinds of plant, with a picture of each.
import text_search
import widgets/combobox
import ../art/plant { Plant }
import ../rules/guide { Container, Kind, Planting }

pub fn kind_named(text: Str) -> Kind? {
  Kind.all.first_where(kind => kind.label.equals_no_case_ascii(text.trim()))
}

// A plant that the guide doesn't know is offered the general kinds.
fn suggestions(text: Str) -> List<Kind> {
  matches = Kind.all.filter(kind => text_search.contains(kind.label, text.trim()))
  if matches.is_empty() {
    Kind.all.filter(kind => kind.label.starts_with("Other"))
  } else {
    matches
  }
}

pub view KindPicker(edit text: Text) {
  container = Container { size: :large, material: :terracotta }

  <label>
    "Kind of plant"
    <combobox.Combobox
      placeholder="Fern, basil, monstera…"
      mode={:auto_highlight}
      text={@text}
      options={suggestions(@text)}
      on.input={@text = value}
      on.pick={@text = value.label}
    >
      view row(kind) {
        <span class="row">
          <span class="thumbnail tiny"><Plant planting={Planting { kind, container }}/></span>
          {kind.label}
        </span>
      }
    </combobox.Combobox>
  </label>
}

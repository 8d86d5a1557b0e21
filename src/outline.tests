import ./grids { file_of }
import ./layout { Axis }

test "an outline has polygons, places or both, and needs no ties if it has no place" {
  expect parse(each(`{}`, `{"polygons":null}`, `{"polygons":[],"places":null}`)) fails json.Error {
    ..,
  }

  axis = Axis { first: 1, last: 5 }
  untied = SurveyFile { layout: file_of(axis, axis), ties: none }
  expect parse(`{"places":[]}`).select(untied).is_empty()
  expect parse(`{"places":[],"polygons":[[[1,1]]]}`).select(untied).count() == 1
}

// The staff. One who is headstrong goes ahead with a request that nobody answered.
pub table Worker | first_name: Str | job: Str         | is_headstrong: Bool {
  mabel          | "Mabel"         | "head dipper"    | true
  otto           | "Otto"          | "boilerman"      | true
  priya          | "Priya"         | "food chemist"   | true
  cedric         | "Cedric"        | "bookkeeper"     | false
  dot            | "Dot"           | "van driver"     | true
  femi           | "Femi"          | "safety officer" | false
  greta          | "Greta"         | "roaster"        | true
  hugo           | "Hugo"          | "chief taster"   | false
  ines           | "Inés"          | "wrapper"        | false
  jun            | "Jun"           | "apprentice"     | true
  walter         | "Walter"        | "archivist"      | false
  lola           | "Lola"          | "publicist"      | true
  nigel          | "Nigel"         | "night watchman" | false
  yuki           | "Yuki"          | "mold maker"     | false
}

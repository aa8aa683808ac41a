// Draws each site. A settlement is a dome with a petal for each solar field, and a row of diamonds
// for its mines. A tag underneath says if the site is thin or worked out.
import browser
import math { pi, tau }
import ../rules/cold { counts_as_cold }
import ../rules/equipment { Kind }
import ../rules/sites { Site }
import ../rules/sky { Percent, light, sun_height }
import ./pen { Pen, circle, glow, label, label_height, label_width }
import ./scene { Scene }

// The picture's edges, measured from a site, at the scale that the site is drawn in.
data Edges { left: F64, right: F64, bottom: F64 }

pub fn draw_sites(pen: Pen, scene: Scene) {
  for site in Site.all.sorted_by(it => scene.lens.project(it.zenith()).depth) {
    point = scene.lens.project(site.zenith())
    if point.depth <= 0.0 { continue }
    scale = (0.72 + 0.28 * point.depth) * (scene.lens.radius / 220.0).clamp(0.85, 1.35)
    pen.save()
    pen.translate(point.x, point.y)
    pen.scale(scale, scale)
    pen.global_alpha = min(point.depth * 6.0, 1.0)
    draw_site(pen, scene, site, Edges {
      left: -point.x / scale,
      right: (scene.lens.width - point.x) / scale,
      bottom: (scene.lens.height - point.y) / scale,
    })

    pen.restore()
  }
}

fn draw_site(pen: Pen, scene: Scene, site: Site, edges: Edges) {
  here = scene.survey.at(site)
  is_marked = site == scene.selected or scene.hovered == some(site) or scene.aimed_at == some(site)
  reach = if here.fields.count > 0 { 28.0 } else if here.is_built() { 18.0 } else { 11.0 }
  if is_marked {
    disc(pen, reach, "rgb(8 14 26 / 0.3)", if site == scene.selected { "#fff" } else { "#fff7" })
  }

  draw_fields(pen, here.fields.count, light(sun_height(scene.sun, site.zenith())))
  disc(pen, if here.habitats.count > 0 { 12.0 } else { 4.5 }, "#0d1626", "#b9c8e0")
  if here.habitats.count > 0 {
    draw_dome(pen, here.heads.residents, scene.day.at(site).warmth)
  }

  draw_mines(pen, here.mines.count, reach + 26.0)

  name = if here.heads.residents > 0 {
    "{site.title} · {here.heads.residents}"
  } else {
    "{site.title}"
  }

  if not here.is_built() and not is_marked { pen.global_alpha = 0.8 * pen.global_alpha }
  name_tag = edges.fit(Tag { x: 0.0, y: reach + 10.0, width: label_width(pen, name) })
  label(pen, name, name_tag.x, name_tag.y, "#f2f6ff")
  if here.ice.stage() != :plentiful {
    stage = here.ice.stage().title
    below = reach + if here.mines.count > 0 { 42.0 } else { 28.0 }
    tag = edges.fit_clear_of(name_tag, Tag { x: 0.0, y: below, width: label_width(pen, stage) })
    label(pen, stage, tag.x, tag.y, "#ffb070")
  }
}

// `x` and `y` are its middle.
data Tag { x: F64, y: F64, width: F64 }

// Moves a tag just far enough to be whole.
fn Edges.fit(self, tag: Tag) -> Tag {
  Tag {
    ..tag,
    x: max(@left + tag.width / 2.0, min(tag.x, @right - tag.width / 2.0)),
    y: min(tag.y, @bottom - label_height / 2.0),
  }
}

// With no room under the name, a tag goes beside it, toward the middle of the picture.
fn Edges.fit_clear_of(self, name: Tag, tag: Tag) -> Tag {
  if tag.y + label_height / 2.0 <= @bottom { return @fit(tag) }
  apart = (name.width + tag.width) / 2.0 + 1.0
  Tag { ..tag, x: if @right > -@left { name.x + apart } else { name.x - apart }, y: name.y }
}

fn disc(pen: Pen, radius: F64, inside: Str, edge: Str) {
  circle(pen, 0.0, 0.0, radius)
  fill_and_edge(pen, inside, edge)
}

fn fill_and_edge(pen: Pen, inside: Str, edge: Str) {
  pen.fill_style = inside
  pen.stroke_style = edge
  pen.line_width = 1.3
  pen.fill()
  pen.stroke()
}

fn draw_fields(pen: Pen, count: Int, caught: Percent) {
  pen.save()
  step = tau / F64(Kind.solar_field.most)
  pen.rotate(-step * F64(count - 1) / 2.0)
  for _ in 0..count {
    pen.begin_path()
    pen.rect(-3.8, -25, 7.6, 12)
    if caught > 0 {
      fill_and_edge(pen, "hsl({26 + caught / 5} 100% {38 + caught / 4}%)", "#2b1c05")
    } else {
      fill_and_edge(pen, "#14233f", "#5d7399")
    }

    pen.rotate(step)
  }

  pen.restore()
}

fn draw_dome(pen: Pen, residents: Int, warmth: Percent) {
  rgb = if residents == 0 {
    "93 115 153"
  } else if counts_as_cold(warmth) {
    "240 80 110"
  } else {
    "255 176 112"
  }

  if residents > 0 {
    glow(pen, 0.0, 0.0, 16.0 + 1.6 * F64(residents).sqrt(), rgb, 0.5)
  }

  pen.fill_style = "rgb({rgb})"
  pen.begin_path()
  pen.arc(0, 3.5, 8, pi, tau)
  pen.fill()
}

fn draw_mines(pen: Pen, count: Int, y: F64) {
  for mine in 0..count {
    x = 9.0 * (F64(mine) - F64(count - 1) / 2.0)
    pen.begin_path()
    for (dx, dy) in [(0.0, -5.5), (4.0, 0.0), (0.0, 5.5), (-4.0, 0.0)] {
      pen.line_to(x + dx, y + dy)
    }

    pen.close_path()
    fill_and_edge(pen, "#8fdcf5", "#0d1626")
  }
}

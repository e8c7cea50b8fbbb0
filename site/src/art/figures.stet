// What each thing in the story looks like.
import ../rules/facts { Thing }
import ./animals { draw_dog, draw_geese, draw_goat, draw_mule }
import ./brush { Brush, glaze, olive, wine }
import ./goods { draw_cart, draw_cheese, draw_cloak, draw_coins, draw_figs, draw_jar, draw_lyre }
import ./people { Looks, Stance, draw_standing }

const kleon = Looks { robe: wine, hair: "#c2421f", beard: :pointed }
const timon = Looks { robe: "#7c8791", hair: "#ffffff", beard: :long }
const doris = Looks { robe: "#e9a521", headwear: :bun, is_woman: true }
const myrto = Looks { robe: "#7b3f8c", headwear: :veil, is_woman: true }
const guard = Looks { robe: "#33589c", beard: :pointed, headwear: :pointed_cap }
const speaker = Looks { robe: olive, headwear: :sun_hat }

pub fn draw_figure(brush: Brush, thing: Thing, stance: Stance) {
  match thing {
    :speaker => draw_standing(brush, speaker, stance)
    :kleon => draw_standing(brush, kleon, stance)
    :timon => draw_standing(brush, timon, stance)
    :doris => draw_standing(brush, doris, stance)
    :myrto => draw_standing(brush, myrto, stance)
    :guards => draw_guards(brush, stance)
    :goat => draw_goat(brush, stance.stride)
    :dog => draw_dog(brush, stance.stride)
    :mule => draw_mule(brush, stance.stride)
    :geese => draw_geese(brush, stance.stride)
    :figs => draw_figs(brush)
    :cheese => draw_cheese(brush)
    :jar => draw_jar(brush)
    :cloak => draw_cloak(brush)
    :lyre => draw_lyre(brush)
    :cart => draw_cart(brush)
    :coins => draw_coins(brush)
  }
}

fn draw_guards(brush: Brush, stance: Stance) {
  brush.line(glaze, 2.0, "M-33,0 V-92 l-3,4 l3,-14 l3,14 l-3,-4")
  for x in [-17.0, 13.0] {
    brush.at(x, 0.0, () => draw_standing(brush, guard, stance), scale: 0.9)
  }
}

pub table height(thing: Thing) -> F64 {
  :speaker or :kleon or :timon or :doris or :myrto or :guards => 102.0
  :goat or :mule                            => 76.0
  :dog or :geese or :jar or :cloak or :lyre => 64.0
  :figs or :cheese or :cart or :coins       => 46.0
}

// About how far a figure reaches behind its origin, which is what it lies on when it's asleep.
pub table back(thing: Thing) -> F64 {
  :speaker or :kleon or :timon or :doris or :myrto => 16.0
  :jar or :lyre                                    => 24.0
  :goat or :figs or :cheese or :cloak or :coins    => 28.0
  :guards or :dog or :mule or :geese or :cart      => 34.0
}

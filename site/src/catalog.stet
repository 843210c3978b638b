// The sixty motors. The names, the figures and the prices are all made up. The tests hold them to
// the lists in golden/, so a change that's meant has to be made there too.
import ./geometry { Block, Length, Side }
import ./motor { Casing, Motor, Spin, Works }
import ./pricing { Break, PriceList, Quantity, UnitPrice }
import ./toy { Weight }

pub const motors: List<Motor> = Model.all.map(model => model.motor())

// The motors of a series share a casing. `axle` is measured from its rear and from its bottom.
table Series | label: Str | size: (Length, Length, Length) | axle: (Length, Length)
    | weight: Weight {
  flea    | "Flea"    | (14.0, 8.0, 10.0)  | (4.0, 3.0)  | 2.4
  cricket | "Cricket" | (18.0, 9.5, 12.0)  | (5.0, 3.5)  | 3.6
  minnow  | "Minnow"  | (26.0, 8.0, 11.0)  | (6.0, 3.5)  | 4.1
  firefly | "Firefly" | (17.0, 12.0, 21.0) | (5.5, 4.5)  | 5.8
  sparrow | "Sparrow" | (23.0, 13.0, 15.0) | (6.5, 4.5)  | 6.5
  gecko   | "Gecko"   | (33.0, 14.0, 12.5) | (8.0, 4.0)  | 8.2
  magpie  | "Magpie"  | (27.0, 15.0, 19.0) | (7.5, 5.5)  | 10.4
  hare    | "Hare"    | (24.0, 18.0, 31.0) | (8.0, 7.0)  | 15.5
  carp    | "Carp"    | (36.0, 17.0, 20.0) | (10.0, 6.0) | 16.8
  ox      | "Ox"      | (42.0, 24.0, 28.0) | (12.0, 9.0) | 29.0
}

// The minimum order, and then the two quantities at which the price drops.
table Terms | quantities: (Quantity, Quantity, Quantity) {
  stock     | (100, 1000, 5000)
  batch     | (500, 2000, 10_000)
  bulk      | (1000, 3000, 20_000)
  custom    | (5000, 10_000, 50_000)
}

const cw = Spin.clockwise
const ccw = Spin.counterclockwise

// `works` has the key's torque, its turns, the gear ratio, the free speed and the final percent.
table Model | series: Series | face: Side | spin: Spin | works: [Int] | terms: Terms
    | prices: (UnitPrice, UnitPrice, UnitPrice) {
  flea_5     | :flea    | :top   | cw  | [8, 9, 5, 300, 50]    | :bulk   | (0.65, 0.56, 0.49)
  flea_6     | :flea    | :left  | cw  | [9, 11, 6, 260, 25]   | :custom | (0.48, 0.43, 0.38)
  flea_10    | :flea    | :right | cw  | [9, 11, 10, 230, 30]  | :stock  | (0.89, 0.75, 0.67)
  flea_13    | :flea    | :left  | ccw | [9, 9, 13, 560, 60]   | :batch  | (0.70, 0.58, 0.52)
  flea_17    | :flea    | :left  | cw  | [7, 9, 17, 570, 40]   | :stock  | (0.85, 0.70, 0.60)
  flea_21    | :flea    | :rear  | ccw | [8, 5, 21, 510, 50]   | :batch  | (0.81, 0.65, 0.58)
  cricket_4  | :cricket | :rear  | ccw | [12, 11, 4, 210, 50]  | :custom | (0.66, 0.56, 0.48)
  cricket_6  | :cricket | :left  | ccw | [14, 8, 6, 160, 40]   | :batch  | (0.99, 0.79, 0.72)
  cricket_10 | :cricket | :top   | cw  | [17, 5, 10, 230, 40]  | :bulk   | (0.92, 0.79, 0.70)
  cricket_12 | :cricket | :left  | cw  | [12, 7, 12, 190, 45]  | :stock  | (1.07, 0.89, 0.75)
  cricket_16 | :cricket | :top   | cw  | [14, 6, 16, 230, 35]  | :batch  | (0.97, 0.82, 0.75)
  cricket_21 | :cricket | :right | cw  | [16, 6, 21, 590, 35]  | :stock  | (1.30, 1.15, 0.99)
  minnow_4   | :minnow  | :right | ccw | [14, 9, 4, 310, 30]   | :bulk   | (1.01, 0.85, 0.74)
  minnow_7   | :minnow  | :rear  | ccw | [16, 6, 7, 380, 25]   | :batch  | (1.02, 0.87, 0.77)
  minnow_9   | :minnow  | :top   | cw  | [16, 6, 9, 380, 25]   | :batch  | (1.08, 0.91, 0.77)
  minnow_13  | :minnow  | :left  | ccw | [16, 9, 13, 550, 25]  | :stock  | (1.32, 1.17, 1.08)
  minnow_16  | :minnow  | :right | ccw | [18, 5, 16, 420, 35]  | :stock  | (1.45, 1.30, 1.10)
  minnow_21  | :minnow  | :left  | ccw | [17, 10, 21, 430, 30] | :custom | (1.03, 0.83, 0.74)
  firefly_5  | :firefly | :rear  | ccw | [23, 9, 5, 270, 40]   | :bulk   | (1.20, 1.03, 0.87)
  firefly_6  | :firefly | :right | cw  | [26, 8, 6, 300, 40]   | :stock  | (1.67, 1.45, 1.27)
  firefly_9  | :firefly | :right | cw  | [22, 9, 9, 160, 45]   | :batch  | (1.25, 1.01, 0.92)
  firefly_13 | :firefly | :top   | ccw | [24, 10, 13, 530, 35] | :stock  | (1.78, 1.49, 1.27)
  firefly_16 | :firefly | :left  | cw  | [22, 11, 16, 600, 50] | :custom | (1.18, 1.00, 0.86)
  firefly_22 | :firefly | :left  | ccw | [19, 8, 22, 700, 60]  | :batch  | (1.67, 1.49, 1.29)
  sparrow_5  | :sparrow | :top   | ccw | [27, 6, 5, 310, 40]   | :batch  | (1.52, 1.29, 1.12)
  sparrow_7  | :sparrow | :right | cw  | [25, 11, 7, 150, 60]  | :custom | (1.15, 0.99, 0.86)
  sparrow_11 | :sparrow | :left  | cw  | [29, 9, 11, 180, 30]  | :stock  | (1.79, 1.47, 1.32)
  sparrow_13 | :sparrow | :rear  | ccw | [30, 11, 13, 210, 50] | :bulk   | (1.33, 1.08, 0.95)
  sparrow_18 | :sparrow | :right | cw  | [32, 10, 18, 330, 60] | :stock  | (1.94, 1.59, 1.33)
  sparrow_22 | :sparrow | :left  | cw  | [24, 7, 22, 690, 45]  | :batch  | (1.82, 1.55, 1.38)
  gecko_5    | :gecko   | :left  | cw  | [34, 10, 5, 320, 60]  | :batch  | (2.00, 1.67, 1.45)
  gecko_6    | :gecko   | :left  | cw  | [36, 11, 6, 320, 50]  | :bulk   | (1.58, 1.30, 1.13)
  gecko_11   | :gecko   | :top   | cw  | [33, 11, 11, 480, 35] | :stock  | (2.50, 2.22, 1.92)
  gecko_13   | :gecko   | :rear  | cw  | [32, 9, 13, 350, 35]  | :stock  | (2.35, 1.89, 1.71)
  gecko_18   | :gecko   | :right | ccw | [37, 6, 18, 480, 50]  | :custom | (1.68, 1.36, 1.16)
  gecko_23   | :gecko   | :left  | cw  | [39, 8, 23, 600, 50]  | :batch  | (2.05, 1.69, 1.49)
  magpie_5   | :magpie  | :right | ccw | [37, 9, 5, 140, 25]   | :custom | (1.77, 1.42, 1.30)
  magpie_7   | :magpie  | :rear  | cw  | [43, 9, 7, 170, 25]   | :batch  | (2.48, 2.00, 1.76)
  magpie_11  | :magpie  | :left  | cw  | [38, 8, 11, 340, 35]  | :stock  | (2.84, 2.50, 2.28)
  magpie_14  | :magpie  | :top   | cw  | [35, 8, 14, 440, 35]  | :bulk   | (2.13, 1.87, 1.57)
  magpie_17  | :magpie  | :left  | ccw | [37, 10, 17, 360, 50] | :batch  | (2.56, 2.20, 1.87)
  magpie_22  | :magpie  | :right | ccw | [48, 9, 22, 410, 30]  | :stock  | (3.32, 2.95, 2.48)
  hare_4     | :hare    | :rear  | cw  | [51, 7, 4, 290, 30]   | :bulk   | (2.58, 2.32, 2.12)
  hare_6     | :hare    | :right | ccw | [47, 5, 6, 190, 25]   | :custom | (2.27, 2.03, 1.80)
  hare_10    | :hare    | :top   | cw  | [48, 10, 10, 380, 25] | :stock  | (3.45, 2.95, 2.57)
  hare_13    | :hare    | :left  | cw  | [60, 10, 13, 470, 45] | :batch  | (3.67, 3.24, 2.93)
  hare_17    | :hare    | :left  | cw  | [45, 11, 17, 470, 45] | :batch  | (3.75, 3.18, 2.72)
  hare_22    | :hare    | :left  | cw  | [48, 6, 22, 800, 50]  | :stock  | (3.86, 3.11, 2.85)
  carp_4     | :carp    | :right | ccw | [58, 8, 4, 180, 35]   | :stock  | (4.10, 3.36, 2.87)
  carp_6     | :carp    | :right | ccw | [61, 5, 6, 320, 50]   | :batch  | (3.96, 3.53, 3.23)
  carp_11    | :carp    | :left  | cw  | [66, 7, 11, 440, 35]  | :stock  | (4.29, 3.48, 3.13)
  carp_15    | :carp    | :right | cw  | [56, 7, 15, 570, 50]  | :bulk   | (3.53, 2.97, 2.54)
  carp_18    | :carp    | :rear  | ccw | [55, 7, 18, 380, 25]  | :batch  | (3.74, 3.13, 2.79)
  carp_23    | :carp    | :top   | cw  | [59, 10, 23, 450, 30] | :custom | (3.32, 2.84, 2.51)
  ox_5       | :ox      | :left  | cw  | [90, 9, 5, 130, 30]   | :batch  | (5.40, 4.33, 3.72)
  ox_7       | :ox      | :left  | ccw | [94, 9, 7, 250, 45]   | :custom | (4.02, 3.62, 3.22)
  ox_11      | :ox      | :top   | cw  | [94, 10, 11, 430, 25] | :bulk   | (4.89, 4.37, 3.81)
  ox_15      | :ox      | :rear  | cw  | [94, 9, 15, 240, 40]  | :batch  | (5.70, 4.86, 4.32)
  ox_19      | :ox      | :right | cw  | [91, 7, 19, 520, 35]  | :stock  | (7.19, 6.29, 5.30)
  ox_23      | :ox      | :left  | ccw | [97, 8, 23, 700, 40]  | :stock  | (6.57, 5.47, 4.77)
}

fn Model.motor(self) -> Motor {
  (length, width, height) = @series.size
  (axle_from_rear, axle_from_bottom) = @series.axle
  [key_torque, turns, ratio, free_rpm, final_percent] = @works else panic("works has five figures")
  block = Block { length, width, height }
  breaks: List<Break> = [
    Break { from: @terms.quantities.0, each: @prices.0 },
    Break { from: @terms.quantities.1, each: @prices.1 },
    Break { from: @terms.quantities.2, each: @prices.2 },
  ]
  Motor {
    name: "{@series.label} {ratio}",
    casing: Casing { block, axle_from_rear, axle_from_bottom, key_face: @face, spin: @spin },
    weight: @series.weight,
    works: Works { key_torque, turns, ratio, free_rpm, final_percent },
    prices: PriceList { breaks },
  }
}

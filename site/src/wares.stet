// What a shop puts in its window, going by what its sign should say.

// If no word on the sign is known, the window gets one of these.
const gifts: List<Text> = ["🎁 🎈 🧸", "🪴 🏺 🌷", "📻 🕯️ 📚", "🧁 🍭 🍩"]

pub fn wares_for(sign: Str, shop: Int) -> List<Text> {
  known = sign.words().list().filter_map(word => stock(word))
  shelf = known.first() else gifts[shop % gifts.size][..]
  shelf.words().list().map(ware => "{ware}")
}

table stock(word: Str) -> Str? {
  "BAGS"                          => "👜 🎒 💼"
  "BANK"                          => "💰 💷 💰"
  "BATS"                          => "🏏 🦇 🏓"
  "BELLS"                         => "🔔 🛎️ 🔔"
  "BIRD"                          => "🐦 🌻 🦜"
  "BIRTHDAY" or "CAKE" or "CAKES" => "🧁 🎂 🍰"
  "BOATS"                         => "⛵ 🛶 🚤"
  "BOOKS"                         => "📕 📚 📗"
  "BOOTS" or "SHOES"              => "🥾 👢 👞"
  "BREAD"                         => "🥖 🍞 🥨"
  "BUNS"                          => "🥯 🧁 🥐"
  "BUTTER"                        => "🧈 🥛 🧈"
  "CAPS"                          => "🧢 🎓 🧢"
  "CAT" or "CATS"                 => "🐈 🧶 🐈"
  "CHEESE"                        => "🧀 🐁 🧀"
  "CHIPS" or "FISH"               => "🍟 🐟 🍟"
  "CLOCKS"                        => "⏰ 🕰️ ⏳"
  "DINER" or "DINNER" or "LUNCH"  => "🥞 🍔 🥤"
  "DOGS"                          => "🌭 🌭 🌭"
  "DRUMS"                         => "🥁 🥁 🥁"
  "DUCKS"                         => "🦆 🐤 🦆"
  "FAIR"                          => "🎠 🎡 🎪"
  "GEMS" or "MARRY"               => "💍 💎 👑"
  "GOLF"                          => "⛳ 🏆 ⛳"
  "HAIR"                          => "✂️ 💈 🧴"
  "HATS"                          => "👒 🎩 ⛑️"
  "JAM"                           => "🍓 🍯 🍒"
  "JEANS"                         => "👖 👖 👖"
  "LAMPS"                         => "🏮 💡 🪔"
  "LOST"                          => "🧤 🌂 🔑"
  "LOVE" or "ROSES"               => "🌹 💐 🌹"
  "MAPS"                          => "🧭 🗺️ 🌍"
  "NUTS"                          => "🥜 🔩 🌰"
  "PASTA" or "PIZZA"              => "🍅 🍝 🍕"
  "PEARS"                         => "🍐 🍐 🍐"
  "PENS"                          => "🖊️ 🖋️ 🖍️"
  "PET"                           => "🦴 🥫 🥕"
  "PETS"                          => "🐇 🐕 🐢"
  "RUGS"                          => "🧶 🐑 🧵"
  "SOAP"                          => "🧼 🛁 🧽"
  "SOCKS"                         => "🧦 🧦 🧦"
  "SOUP"                          => "🥣 🍲 🍜"
  "STAMPS"                        => "✉️ 📮 💌"
  "TEA" or "COFFEE"               => "☕ 🍵 ☕"
  "WINE"                          => "🍇 🍷 🍾"
  else                            => none
}

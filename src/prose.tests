// Sample sentences for the tests.
pub const ice = "Arctic summer ice has thinned in every decade since 1979."
pub const rain = "Monsoon rainfall is likely to increase over South Asia."
pub const seas = "Global mean sea level rose faster after 1900 than before."
pub const fire = "Fire weather now starts earlier across southern Europe."
pub const rose = "Global mean sea level rose by 0.20 m between 1901 and 2018."
pub const rate = "The rate of rise has increased since the 1960s (high confidence)."
pub const causes = "Thermal expansion explained half of the rise, and glaciers a further fifth."
pub const floods = "Coastal flooding will become more frequent in most low-lying regions."
pub const carbon = "Permafrost thaw releases carbon dioxide and methane to the atmosphere."
pub const heatwaves = "Marine heatwaves have doubled in frequency since the 1980s."
pub const soils = "Soils hold twice as much carbon as the air."
pub const drought = "Drought has killed trees on every continent."
pub const islands = "Small islands face the greatest risk."
pub const venice_floods = "Venice will be flooded every winter."
pub const deltas = "Several large deltas are sinking as well."

pub const shading =
  "Shading shows the very likely range across all the CMIP6 models that were available "
    + "at the time of the literature cutoff."

// Parts of sentences.
pub const century = "by the end of the 21st century"
pub const expansion = "Thermal expansion explained half of the rise"

// Each of these has over twelve words, so a search can't see past it to the next sentence.
pub const arctic =
  "Arctic summer ice has thinned in every decade since satellites began to measure it."

pub const monsoon =
  "Monsoon rainfall is projected to increase over South Asia, with heavier daily extremes."

pub const maize =
  "Maize yields fall sharply when daytime temperatures stay above thirty degrees for long."

pub const wildfire =
  "Fire weather now starts earlier across southern Europe and lasts well into autumn."

pub const sea_rise = "Global mean sea level rose faster after 1900 than in any earlier century."

import icons { Icon }
import ../../share/mood { Mood }

pub view MoodIcon(mood: Mood) {
  <span class="mood-icon" style.background-color="oklch(50% 0.11 {hue(mood)})">
    match mood {
      :boastful => <Icon name={icons.crown}/>
      :sorry => <Icon name={icons.cloud_rain}/>
      :lovesick => <Icon name={icons.heart}/>
      :furious => <Icon name={icons.flame}/>
      :fearful => <Icon name={icons.ghost}/>
      :hopeful => <Icon name={icons.sunrise}/>
      :homesick => <Icon name={icons.house}/>
      :suspicious => <Icon name={icons.search}/>
      :grateful => <Icon name={icons.flower_2}/>
      :weary => <Icon name={icons.moon}/>
      :jealous => <Icon name={icons.eye}/>
      :mischievous => <Icon name={icons.cat}/>
    }
  </span>
}

table hue(mood: Mood) -> Int {
  :boastful    => 85
  :sorry       => 245
  :lovesick    => 355
  :furious     => 25
  :fearful     => 300
  :hopeful     => 60
  :homesick    => 220
  :suspicious  => 115
  :grateful    => 180
  :weary       => 275
  :jealous     => 145
  :mischievous => 325
}

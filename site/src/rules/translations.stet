// The Ukrainian for each plural that the page uses, whether in a gap, after "three" or in what the
// coach says.
import ./words { Noun, Phrase }

pub table plural_translation(noun: Noun) -> Str? {
  :ambulance    => "машини швидкої допомоги"
  :ant          => "мурахи"
  :apple        => "яблука"
  :atlas        => "атласи"
  :avocado      => "авокадо"
  :ball         => "м’ячі"
  :balloon      => "повітряні кульки"
  :banana       => "банани"
  :beetle       => "жуки"
  :biscuit      => "печива"
  :book         => "книжки"
  :bus          => "автобуси"
  :cake         => "торти"
  :carrot       => "морквини"
  :cat          => "коти"
  :clock        => "годинники"
  :coin         => "монети"
  :cook         => "кухарки"
  :crayon       => "воскові крейди"
  :cup          => "чашки"
  :dictionary   => "словники"
  :dog          => "собаки"
  :door         => "двері"
  :doughnut     => "пончики"
  :duck         => "качки"
  :egg          => "яйця"
  :elephant     => "слони"
  :email        => "електронні листи"
  :envelope     => "конверти"
  :feather      => "пір’їни"
  :fork         => "виделки"
  :frisbee      => "фрисбі"
  :glove        => "рукавички"
  :goose        => "гуси"
  :hat          => "капелюхи"
  :head_teacher => "директорки"
  :horse        => "коні"
  :hourglass    => "піскові годинники"
  :invitation   => "запрошення"
  :key          => "ключі"
  :lamp         => "лампи"
  :letter       => "листи"
  :magnet       => "магніти"
  :moon         => "місяці"
  :mouse        => "миші"
  :mp3_player   => "MP3-плеєри"
  :octopus      => "восьминоги"
  :olive        => "оливки"
  :omelette     => "омлети"
  :orange       => "апельсини"
  :owl          => "сови"
  :pancake      => "млинці"
  :pear         => "груші"
  :pen          => "ручки"
  :pencil       => "олівці"
  :poem         => "вірші"
  :robot        => "роботи"
  :ruler        => "лінійки"
  :scarf        => "шарфи"
  :slide        => "гірки"
  :snail        => "равлики"
  :sock         => "шкарпетки"
  :song         => "пісні"
  :spider       => "павуки"
  :spoon        => "ложки"
  :strawberry   => "полуниці"
  :sun          => "сонця"
  :sweet        => "цукерки"
  :taxi         => "таксі"
  :teacher      => "учителі"
  :teddy        => "плюшеві ведмедики"
  :tomato       => "помідори"
  :tractor      => "трактори"
  :ufo          => "НЛО"
  :ukulele      => "укулеле"
  :umbrella     => "парасольки"
  :unicorn      => "єдинороги"
  :uniform      => "шкільні форми"
  :window       => "вікна"
  :x_ray        => "рентгенівські знімки"
  else          => none
}

// The Ukrainian for a phrase's noun, as it's written there.
pub fn translation(phrase: Phrase) -> Str {
  if not phrase.in_plural { return phrase.noun.translation }
  plural_translation(phrase.noun) else panic("a plural has no translation")
}

// The Ukrainian for each plural that the page uses, whether in a gap, after "three" or in what the
// coach says.
import ./words { Noun, Phrase }

pub table plural_translation(noun: Noun) -> Str? {
  :ambulance    => "машини швидкої допомоги"
  :ant          => "мурахи"
  :apple        => "яблука"
  :atlas        => "атласи"
  :avocado      => "авокадо"
  :ball         => "м’ячі"
  :balloon      => "повітряні кульки"
  :banana       => "банани"
  :beetle       => "жуки"
  :biscuit      => "печива"
  :book         => "книжки"
  :bus          => "автобуси"
  :cake         => "торти"
  :cat          => "коти"
  :clock        => "годинники"
  :coin         => "монети"
  :cook         => "кухарки"
  :crayon       => "воскові крейди"
  :cup          => "чашки"
  :dictionary   => "словники"
  :dog          => "собаки"
  :door         => "двері"
  :doughnut     => "пончики"
  :egg          => "яйця"
  :elephant     => "слони"
  :email        => "електронні листи"
  :envelope     => "конверти"
  :fork         => "виделки"
  :frisbee      => "фрисбі"
  :glove        => "рукавички"
  :hat          => "капелюхи"
  :head_teacher => "директорки"
  :horse        => "коні"
  :hourglass    => "піскові годинники"
  :invitation   => "запрошення"
  :key          => "ключі"
  :lamp         => "лампи"
  :letter       => "листи"
  :magnet       => "магніти"
  :moon         => "місяці"
  :mp3_player   => "MP3-плеєри"
  :octopus      => "восьминоги"
  :omelette     => "омлети"
  :orange       => "апельсини"
  :owl          => "сови"
  :pancake      => "млинці"
  :pear         => "груші"
  :pen          => "ручки"
  :pencil       => "олівці"
  :poem         => "вірші"
  :robot        => "роботи"
  :ruler        => "лінійки"
  :scarf        => "шарфи"
  :slide        => "гірки"
  :snail        => "равлики"
  :song         => "пісні"
  :spider       => "павуки"
  :spoon        => "ложки"
  :sun          => "сонця"
  :taxi         => "таксі"
  :teacher      => "учителі"
  :teddy        => "плюшеві ведмедики"
  :tractor      => "трактори"
  :ufo          => "НЛО"
  :ukulele      => "укулеле"
  :umbrella     => "парасольки"
  :unicorn      => "єдинороги"
  :uniform      => "шкільні форми"
  :window       => "вікна"
  :x_ray        => "рентгенівські знімки"
  else          => none
}

// The Ukrainian for a phrase's noun, as it's written there.
pub fn translation(phrase: Phrase) -> Str {
  if not phrase.in_plural { return phrase.noun.translation }
  plural_translation(phrase.noun) else panic("a plural has no translation")
}

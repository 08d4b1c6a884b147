// The creatures, each of which stands for a mistake that learners of Spanish often make. The
// wording is only a start: a tutor can replace it with what they heard the learner say.
pub table Creature | label: Str | mistake: Str              | wrong: Str           | right: Str {
  serestar         | "Serestar" | "Ser or estar"            | "Soy cansada"        | "Estoy cansada"
  porpara          | "Porpara"  | "Por or para"             | "Gracias para todo"  | "Gracias por todo"
  elola            | "Elola"    | "Gender agreement"        | "La problema"        | "El problema"
  guston           | "Gustón"   | "Gustar backwards"        | "Yo gusto el café"   | "Me gusta el café"
  friolin          | "Friolín"  | "Ser in place of tener"   | "Soy veinte años"    | "Tengo veinte años"
  yoyo             | "Yoyó"     | "Yo in every sentence"    | "Yo como y yo salgo" | "Como y salgo"
  erre             | "Erre"     | "The rolled r"            | "Mi pero ladra"      | "Mi perro ladra"
  sabeco           | "Sabeco"   | "Saber or conocer"        | "Sé a tu madre"      | "Conozco a tu madre"
  sina             | "Siná"     | "The missing personal a"  | "Veo mi hermana"     | "Veo a mi hermana"
  fuiba            | "Fuiba"    | "Preterite or imperfect"  | "Ayer iba al cine"   | "Ayer fui al cine"
  ojala            | "Ojalá"    | "Dodging the subjunctive" | "Quiero que vienes"  | "Quiero que vengas"
  falsete          | "Falsete"  | "False friends"           | "Realicé mi error"   | "Me di cuenta de mi error"
  bicho            | "Bicho"    | "Something else"          | ""                   | ""
}

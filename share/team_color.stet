// This is saved, and each case has a class in site/style.css.
pub type TeamColor = tomato | saffron | olive | sea | plum | rose

// How a game stands, in a few words.

pub type Headline = playing | last_stand(name: Text) | won(name: Text) | all_out | ended_early

pub fn Headline.summary(self) -> Text {
  match self {
    :playing => "Still playing"
    :last_stand(name) => "{name} is the last one in"
    :won(name) => "{name} won"
    :all_out => "Everyone went out"
    :ended_early => "Ended early"
  }
}

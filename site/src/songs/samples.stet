// Songs to try the page with. All are in the public domain, and the Scots verse was written for
// this page, with a stress that's wrong on purpose.
import ../music/shorthand { notes }
import ../music/tune { Tune }
import ./song { Song }
import ./verse { Verse }

pub fn all() -> List<Song> {
  [silent_night(), ar_hyd_y_nos(), amazing_grace(), deck_the_halls()]
}

fn numbered(texts: [Str]) -> List<Verse> {
  List.filled_by(texts.size, at => Verse { id: at + 1, text: texts[at] })
}

pub fn silent_night() -> Song {
  melody = """
    G4:3 A4:1 G4:2 E4:6 G4:3 A4:1 G4:2 E4:6, D5:4 D5:2 B4:6 C5:4 C5:2 G4:6,
    A4:4 A4:2 C5:3 B4:1 A4:2 G4:3 A4:1 G4:2 E4:6, A4:4 A4:2 C5:3 B4:1 A4:2 G4:3 A4:1 G4:2 E4:6,
    D5:4 D5:2 F5:3 D5:1 B4:2 C5:6 E5:6~, C5:3 G4:1 E4:2 G4:3 F4:1 D4:2 C4:12
    """
  german = """
    *Stil-le *Nacht, *hei-li-ge *Nacht!
    *Al-les *schläft, *ein-sam *wacht
    *nur das *trau-te hoch-*hei-li-ge *Paar.
    *Hol-der *Kna-be im *lo-cki-gen *Haar,
    *schlaf in *himm-li-scher *Ruh,
    *schlaf in *himm-li-scher *Ruh.
    """
  english = """
    *Si-lent *night, *ho-ly *night!
    *All is *calm, *all is *bright
    *round yon *vir-gin *moth-er and *child.
    *Ho-ly *in-fant so *ten-der and *mild,
    *sleep in *heav-en-ly *peace,
    *sleep in *heav-en-ly *peace.
    """
  scots = """
    *Quate is the *nicht, *ha-ly the *nicht!
    *A-thing is *lown, the *starns are *bricht,
    a-*roon *mith-er an *bairn-ie sae *sma.
    *Hap-pit an *co-sy he *lies in the *straw,
    *sleep-in *soond till the *daw,
    *sleep-in *soond till the *daw.
    """
  Song {
    title: "Silent Night",
    credit: "Franz Gruber, 1818 · in German, English and Scots",
    tune: Tune { notes: notes(melody), meter: :six_eight, tempo: 60 },
    verses: numbered([german, english, scots]),
  }
}

fn ar_hyd_y_nos() -> Song {
  refrain = "G4:6 F#4:2 E4:4 G4:4 A4:6 G4:2 F#4:4 D4:4, E4:8 F#4:6 F#4:2 G4:16,"
  middle = "C5:4 B4:4 C5:4 D5:4 E5:6 D5:2 C5:4 B4:4, C5:4 B4:4 A4:4 G4:4 B4:6 A4:2 G4:4 F#4:4,"
  welsh = """
    *Holl am-*ran-tau’r *sêr ddy-*wed-ant,
    *ar *hyd y *nos,
    *dy-ma’r *ffordd i *fro go-*gon-iant,
    *ar *hyd y *nos.
    *Go-lau *a-rall *yw ty-*wyll-wch
    *i ar-*ddang-os *gwir bryd-*ferth-wch
    *teu-lu’r *nef-oedd *mewn ta-*wel-wch,
    *ar *hyd y *nos.
    """
  english = """
    *Sleep, my *child, and *peace at-*tend thee,
    *all *through the *night.
    *Guard-ian *an-gels *God will *send thee,
    *all *through the *night.
    *Soft the *drow-sy *hours are *creep-ing,
    *hill and *vale in *slum-ber *steep-ing,
    *I my *lov-ing *vig-il *keep-ing,
    *all *through the *night.
    """
  Song {
    title: "Ar Hyd y Nos",
    credit: "Welsh air · words by Ceiriog and Harold Boulton",
    tune: Tune { notes: notes("{refrain} {refrain} {middle} {refrain}"), key: 1 },
    verses: numbered([welsh, english]),
  }
}

fn amazing_grace() -> Song {
  opening = "D4:4 G4:8 B4:2 G4:2 B4:8 A4:4"
  melody = """
    {opening} G4:8 E4:4 D4:8, {opening} D5:12 D5:8~,
    B4:4 D5:6 B4:2~ D5:2 B4:2 G4:8 D4:4 E4:6 G4:2~ G4:2 E4:2 D4:8, {opening} G4:12 G4:8~
    """
  first = """
    A-*maz-ing *grace, how *sweet the *sound
    that *saved a *wretch like *me!
    I *once was *lost, but *now am *found,
    was *blind, but *now I *see.
    """
  second = """
    Through *man-y *dan-gers, *toils and *snares
    I *have al-*read-y *come.
    ’Tis *grace has *brought me *safe thus *far,
    and *grace will *lead me *home.
    """
  Song {
    title: "Amazing Grace",
    credit: "Tune: New Britain · words by John Newton",
    tune: Tune { notes: notes(melody), meter: :three_four, pickup: 4, key: 1 },
    verses: numbered([first, second]),
  }
}

fn deck_the_halls() -> Song {
  opening = "C5:6 Bb4:2 A4:4 G4:4 F4:4 G4:4 A4:4 F4:4,"
  answer = "[G4:2 A4:2 Bb4:2 G4:2 A4:6 G4:2 F4:4 E4:4 F4:8],"
  melody = """
    {opening} {answer} {opening} {answer}
    G4:6 A4:2 Bb4:4 G4:4 A4:6 Bb4:2 C5:4 G4:4, [A4:2 B4:2 C5:4 D5:2 E5:2 F5:4 E5:4 D5:4 C5:8],
    {opening} [D5:2 D5:2 D5:2 D5:2 C5:6 Bb4:2 A4:4 G4:4 F4:8]
    """
  first = """
    *Deck the *halls with *boughs of *hol-ly,
    *’Tis the *sea-son *to be *jol-ly,
    *Don we *now our *gay ap-*par-el,
    *Troll the *an-cient *Yule-tide *car-ol,
    """
  second = """
    *See the *blaz-ing *Yule be-*fore us,
    *Strike the *harp and *join the *cho-rus,
    *Fol-low *me in *mer-ry *mea-sure,
    *While I *tell of *Yule-tide *trea-sure,
    """
  third = """
    *Fast a-*way the *old year *pass-es,
    *Hail the *new, ye *lads and *lass-es,
    *Sing we *joy-ous *all to-*geth-er,
    *Heed-less *of the *wind and *weath-er,
    """
  refrain = """
    Fa la la la la, la la la la.
    Fa la la la la, la la la la.
    Fa la la, la la la, la la la.
    Fa la la la la, la la la la.
    """
  Song {
    title: "Deck the Halls",
    credit: "Tune: Nos Galan · words after Thomas Oliphant",
    tune: Tune { notes: notes(melody), key: -1, tempo: 132 },
    verses: numbered([first, second, third]),
    refrain: Verse { id: 0, text: refrain },
  }
}

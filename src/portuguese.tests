import test_tabs { css, open_blank_tab }
import server/scenarios
import ./main { play, screens }
import ./people { coordinator, sorter }
import ./example
import ./items
import ./bales
import ./joining
import ./offers

with scenarios, test_tabs

test "a Brazilian phone gets the guide, its reasons and its refusals in Portuguese" {
  play(() => {
    coordinator().send(Server.example.load(:portuguese))
    (_, tab) = (sorter("ana"), open_blank_tab())
    tab.set_language("pt-BR")
    tab.visit("/")
    tab.type("Usuário", "ana")
    tab.type("Senha", "a-password")
    tab.click("Entrar")
    expect tab.texts(css("h1")) == ["9 montes"]
    tab.type("O que você achou?", "oleo")
    tab.click("Garrafa de óleo")
    expect tab.texts(css(".separation p"))[0]
      == "Plásticos Aurora compra este item como PET colorido, e aquele monte como PET cristal."

    tab.visit("{tab.address()}/edit")
    tab.type("Nome", "Cobre")
    tab.click("Salvar")
    expect tab.is_visible("Outra pessoa adicionou esse item. Peça a alguém de vendas para alterar.")
  })
}

test "a chosen buyer's new name, and a name that shows nothing, are refused in Portuguese" {
  play(() => {
    vale = example.english_example().buyer("Recicla Vale")
    (tab, no_letter) = (
      people.seller("bia").open_tab("/buyers/{vale}?lang=pt-BR"),
      "O nome precisa ter pelo menos uma letra ou um número.",
    )
    tab.type("Nova categoria", "---")
    tab.click("Adicionar")
    tab.click("Renomear PET")
    tab.type("Nome da categoria", "---")
    tab.press_in("Nome da categoria", "enter")
    expect tab.texts(css(".field-error")) == [no_letter, no_letter]

    tab.click("Editar")
    tab.type("Nome", "Ferro Novo")
    tab.press_in("Nome", "enter")
    expect tab.is_visible("Esse é um dos compradores do mês. Peça à coordenação para mudar o nome.")
  })
}

test "a bale is recorded, priced and sold in Portuguese, with decimal commas" {
  play(() => {
    coop = offers.stocked_example()
    tab = people.seller("bia").open_tab("/stock/new-bale?lang=pt-BR")
    tab.type("Número do monte", "7")
    tab.type("Peso, em kg", "1.200")
    tab.click("Salvar")
    expect tab.has_text(css(".field-error"), "sem ponto de milhar")
    tab.type("Peso, em kg", "1200,5")
    tab.click("Salvar")
    expect tab.is_visible("Escreva 4 no fardo.") and tab.is_visible("1.200,5 kg")
    tab.click("Corrigir o peso")
    expect tab.value("Peso, em kg") == "1200,5"

    tab.visit("/buyers/{coop.buyer("Recicla Vale")}")
    tab.click("Definir o preço de Aluminum")
    expect tab.value("Preço por kg, em R$") == "7,00"
    tab.type("Preço por kg, em R$", "7,5")
    tab.click("Salvar")

    tab.visit("/stock/sell")
    tab.type("Comprador", "Recicla Vale")
    tab.click("Marcar 4")
    tab.click("Confirmar a venda")
    expect tab.is_visible("Vendido por bia (bia) em 1 de março de 2027.")
    tab.visit("/stock/sales")
    expect tab.texts(css(".month")) == ["março de 2027 1.200,5 kg · R$ 9.003,75"]
    tab.visit("/stock/bales/4")
    expect tab.is_visible("Esse fardo foi vendido.")
  })
}

test "bales are joined on a phone in Portuguese" {
  play(() => {
    boss = joining.small_bales().boss
    _ = bales.add_bale(boss, 1, "1900")
    tab = boss.open_tab("/stock/bales/1?lang=pt-BR")
    tab.resize(360, 640)
    tab.click("Juntar outro fardo")
    tab.click("Fardo 4 · 1.900 kg")
    tab.click("Juntar os fardos")
    expect tab.has_text(css("dialog .alert"), "Nada foi juntado. Juntos, ficariam pesados demais.")
    tab.click("Fardo 2 · 40,5 kg")
    expect tab.is_visible("140,8 kg") and tab.is_visible("Escreva 1 no fardo.")
    expect not tab.overflows_horizontally(css("dialog"))
    tab.click("Juntar os fardos")
    tab.visit("/stock/bales/2")
    expect tab.is_visible("Esse fardo foi juntado ao fardo 1.")
  })
}

test "a sorter is told of their limit in Portuguese" {
  set_time_limit(2m)
  play(() => {
    ana = sorter("ana")
    items.add_many(ana, 200)
    tab = ana.open_tab("/new-item?lang=pt-BR")
    tab.type("Nome", "Cobre")
    tab.press_in("Nome", "enter")
    expect tab.has_text(css(".form-error"), "Você já tem pelo menos 200 itens sem resposta")
  })
}

test "a member who opens a screen that isn't for them is told so in Portuguese" {
  play(() => {
    expect sorter("ana")
      .open_tab("/people?lang=pt-BR")
      .is_visible("Você não tem permissão para isso.")
  })
}

// With nothing saved, every heading and sentence is the app's own, and some screens are refusals.
test "no screen says the same thing in both languages" {
  play(() => {
    (ana, words) = (sorter("ana"), css("main :is(h1, h2, p)"))
    (english, portuguese) = (ana.open_tab("/"), ana.open_tab("/?lang=pt-BR", browser: "phone"))
    var untranslated = List<Text>()
    for address in screens("gone", "gone") {
      for tab in [english, portuguese] { tab.visit(address) }
      untranslated.append(portuguese.texts(words).filter(it => english.texts(words).has(it)))
    }

    expect untranslated.filter(it => not it.is_empty()) == []
  })
}

test "switching language keeps an invitation's code" {
  play(() => {
    tab = test_tabs.open_tab("/code#abcd-efgh")
    tab.click("Português")
    expect tab.value("Código") == "abcd-efgh"
  })
}

test "a member switches language from their menu, and the example follows it" {
  play(() => {
    tab = coordinator().open_tab("/")
    tab.click("Admin")
    tab.click("Português")
    tab.click("Carregar um exemplo")
    expect tab.is_visible("Papelão")
  })
}

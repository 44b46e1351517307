{
  "deps/extra/data_table/data_table.Say.table_ascending: {column}, ascending": "{column}, crescente",
  "deps/extra/data_table/data_table.Say.table_blank: (blank)": "(em branco)",
  "deps/extra/data_table/data_table.Say.table_clear_filters: Clear filters": "Limpar filtros",
  "deps/extra/data_table/data_table.Say.table_clear_selection: Clear selection": "Desmarcar tudo",
  "deps/extra/data_table/data_table.Say.table_columns: Columns": "Colunas",
  "deps/extra/data_table/data_table.Say.table_descending: {column}, descending": "{column}, decrescente",
  "deps/extra/data_table/data_table.Say.table_filter: Filter by {column}": "Filtrar por {column}",
  "deps/extra/data_table/data_table.Say.table_filter_in_use: Filter by {column} ({count, number})": "Filtrar por {column} ({count, number})",
  "deps/extra/data_table/data_table.Say.table_loading: Loading…": "Carregando…",
  "deps/extra/data_table/data_table.Say.table_no: No": "Não",
  "deps/extra/data_table/data_table.Say.table_no_matches: No results": "Nenhum resultado",
  "deps/extra/data_table/data_table.Say.table_no_matches_hint: Try other words, or fewer filters.": "Tente outras palavras ou menos filtros.",
  "deps/extra/data_table/data_table.Say.table_no_rows: Nothing here yet": "Ainda não há nada aqui",
  "deps/extra/data_table/data_table.Say.table_number: {n, number}": "{n, number}",
  "deps/extra/data_table/data_table.Say.table_page_size: Rows per page": "Linhas por página",
  "deps/extra/data_table/data_table.Say.table_reset: Reset": "Limpar",
  "deps/extra/data_table/data_table.Say.table_resize: Resize {column}": "Redimensionar {column}",
  "deps/extra/data_table/data_table.Say.table_search: Search": "Buscar",
  "deps/extra/data_table/data_table.Say.table_select_all: Select all {total, number}": "Marcar todos os {total, number}",
  "deps/extra/data_table/data_table.Say.table_select_page: Select all rows shown": "Marcar todas as linhas mostradas",
  "deps/extra/data_table/data_table.Say.table_select_row: Select {row}": "Marcar {row}",
  "deps/extra/data_table/data_table.Say.table_selected: {count, number} of {total, number} selected": "Marcados: {count, number} de {total, number}",
  "deps/extra/data_table/data_table.Say.table_showing: {first, number}–{last, number} of {total, number}": "{first, number}–{last, number} de {total, number}",
  "deps/extra/data_table/data_table.Say.table_sort: Sort by": "Ordenar por",
  "deps/extra/data_table/data_table.Say.table_sort_rank: {column}, sort {rank, number}": "{column}, ordenação {rank, number}",
  "deps/extra/data_table/data_table.Say.table_unsorted: Default order": "Ordem padrão",
  "deps/extra/data_table/data_table.Say.table_yes: Yes": "Sim",
  "deps/extra/data_table/pagination.Say.pagination_next: Next page": "Próxima página",
  "deps/extra/data_table/pagination.Say.pagination_number: {page, number}": "{page, number}",
  "deps/extra/data_table/pagination.Say.pagination_page: Page {page, number}": "Página {page, number}",
  "deps/extra/data_table/pagination.Say.pagination_pages: Pages": "Páginas",
  "deps/extra/data_table/pagination.Say.pagination_previous: Previous page": "Página anterior",
  "document: How Many Piles": "Quantos Montes",
  "site/src/account_screen.Say.change_password: Change password": "Trocar senha",
  "site/src/account_screen.Say.name: Your name": "Seu nome",
  "site/src/account_screen.Say.name_saved: Your name has been saved.": "Seu nome foi salvo.",
  "site/src/account_screen.Say.new_password: New password": "Nova senha",
  "site/src/account_screen.Say.old_password: Current password": "Senha atual",
  "site/src/account_screen.Say.password_changed: Your password has been changed.": "Sua senha foi trocada.",
  "site/src/account_screen.Say.save_name: Save name": "Salvar nome",
  "site/src/account_screen.Say.title: Your account": "Sua conta",
  "site/src/app.Say.start: Go to the start": "Ir para o início",
  "site/src/bale_form.Say.brief_help: Any that stayed for less than ten minutes start unticked.": "O que ficou menos de dez minutos começa desmarcado.",
  "site/src/bale_form.Say.holds: In the pile": "No monte",
  "site/src/bale_form.Say.leavers: Left this pile in the last seven days": "Saíram deste monte nos últimos sete dias",
  "site/src/bale_form.Say.leavers_help: Only those that are ticked go in the bale.": "Só o que estiver marcado entra no fardo.",
  "site/src/bale_form.Say.no_pile: No pile has that number, or has had it in the last seven days.": "Nenhum monte tem esse número, nem teve nos últimos sete dias.",
  "site/src/bale_form.Say.pile: Pile number": "Número do monte",
  "site/src/bale_form.Say.title: Record a bale": "Novo fardo",
  "site/src/bale_form.Say.weight: Weight, in kg": "Peso, em kg",
  "site/src/bale_screen.Say.ask_delete: Delete bale {number}?": "Excluir o fardo {number}?",
  "site/src/bale_screen.Say.baled: Baled from pile {pile} by {by} on {on, date, long}.": "Enfardado do monte {pile} por {by} em {on, date, long}.",
  "site/src/bale_screen.Say.correct: Correct the weight": "Corrigir o peso",
  "site/src/bale_screen.Say.delete: Delete": "Excluir",
  "site/src/bale_screen.Say.delete_bale: Delete bale": "Excluir fardo",
  "site/src/bale_screen.Say.delete_detail: Its number won't be used again, and this can't be undone.": "O número dele não será usado de novo, e não dá para desfazer.",
  "site/src/bale_screen.Say.join: Join another bale": "Juntar outro fardo",
  "site/src/bale_screen.Say.nobody: No buyer puts all of it in one grade.": "Nenhum comprador põe tudo numa categoria só.",
  "site/src/bale_screen.Say.not_asked: Hasn't been asked about {items}.": "Falta perguntar sobre {items}.",
  "site/src/bale_screen.Say.not_bought: Doesn't buy {items}.": "Não compra {items}.",
  "site/src/bale_screen.Say.others: Who doesn't": "Quem não leva",
  "site/src/bale_screen.Say.split: Would split it into {grades}.": "Separaria em {grades}.",
  "site/src/bale_screen.Say.takers: Who takes it": "Quem leva",
  "site/src/bale_screen.Say.weight_now: Now: {weight}": "Agora: {weight}",
  "site/src/bale_screen.Say.write: Write {number} on the bale.": "Escreva {number} no fardo.",
  "site/src/buyer_form.Say.add_title: Add a buyer": "Novo comprador",
  "site/src/buyer_form.Say.edit_title: Edit this buyer": "Editar comprador",
  "site/src/buyer_form.Say.name: Name": "Nome",
  "site/src/buyer_form.Say.notes: Notes": "Anotações",
  "site/src/buyer_form.Say.phone: Phone": "Telefone",
  "site/src/buyer_form.Say.private: Sorters don't see the phone number or the notes.": "O pessoal da triagem não vê o telefone nem as anotações.",
  "site/src/buyer_screen.Say.ask_remove: Remove {name}?": "Remover {name}?",
  "site/src/buyer_screen.Say.change: Edit": "Editar",
  "site/src/buyer_screen.Say.prices: Prices": "Preços",
  "site/src/buyer_screen.Say.remove: Remove": "Remover",
  "site/src/buyer_screen.Say.remove_buyer: Remove buyer": "Remover comprador",
  "site/src/buyer_screen.Say.remove_detail: Their grades and prices will be removed too, and this can't be undone.": "As categorias e os preços dele também serão removidos, e não dá para desfazer.",
  "site/src/buyers_screen.Say.add: Add a buyer": "Novo comprador",
  "site/src/buyers_screen.Say.chosen: This month": "Este mês",
  "site/src/buyers_screen.Say.empty: There are no buyers yet. Those who deal with buyers add them here.": "Ainda não há compradores. Quem cuida das vendas adiciona aqui.",
  "site/src/buyers_screen.Say.progress: Has graded {graded} of {all, plural, one {# item} other {# items}}": "Classificou {graded} de {all, plural, =0 {0 itens} one {# item} other {# itens}}",
  "site/src/buyers_screen.Say.title: Buyers": "Compradores",
  "site/src/code_screen.Say.back: Back": "Voltar",
  "site/src/code_screen.Say.code: Code": "Código",
  "site/src/code_screen.Say.is_set: Your password has been set.": "Sua senha foi salva.",
  "site/src/code_screen.Say.password: New password": "Nova senha",
  "site/src/code_screen.Say.set: Set password": "Salvar senha",
  "site/src/code_screen.Say.sign_in: Sign in with it": "Entrar com ela",
  "site/src/code_screen.Say.title: Choose a password": "Escolha uma senha",
  "site/src/first_steps.Say.add: Add an item": "Novo item",
  "site/src/first_steps.Say.load: Load an example": "Carregar um exemplo",
  "site/src/first_steps.Say.step_choice: The coordinator ticks this month's buyers, and the piles appear here.": "A coordenação marca os compradores do mês, e os montes aparecem aqui.",
  "site/src/first_steps.Say.step_grades: Those who deal with buyers record each buyer's grades.": "Quem cuida das vendas registra as categorias de cada comprador.",
  "site/src/first_steps.Say.step_items: Everyone lists the items that they find.": "Todo mundo anota os itens que encontra.",
  "site/src/first_steps.Say.title: There are no items yet.": "Ainda não há itens.",
  "site/src/grade_list.Say.add: Add": "Adicionar",
  "site/src/grade_list.Say.blank_price: Leave it blank for no price.": "Deixe em branco para ficar sem preço.",
  "site/src/grade_list.Say.cancel: Cancel": "Cancelar",
  "site/src/grade_list.Say.empty: None have been recorded yet.": "Nenhuma foi registrada ainda.",
  "site/src/grade_list.Say.items: {count, plural, =0 {No items} one {# item} other {# items}}": "{count, plural, =0 {Nenhum item} one {# item} other {# itens}}",
  "site/src/grade_list.Say.name: The grade's name": "Nome da categoria",
  "site/src/grade_list.Say.new_grade: New grade": "Nova categoria",
  "site/src/grade_list.Say.no_price: No price": "Sem preço",
  "site/src/grade_list.Say.price: Price per kg, in R$": "Preço por kg, em R$",
  "site/src/grade_list.Say.price_now: Now: {price}": "Agora: {price}",
  "site/src/grade_list.Say.remove: Remove {name}": "Remover {name}",
  "site/src/grade_list.Say.rename: Rename {name}": "Renomear {name}",
  "site/src/grade_list.Say.save: Save": "Salvar",
  "site/src/grade_list.Say.set_price: Set the price of {name}": "Definir o preço de {name}",
  "site/src/grade_list.Say.title: Their grades": "Categorias deste comprador",
  "site/src/item_form.Say.add: Add item": "Adicionar item",
  "site/src/item_form.Say.cancel: Cancel": "Cancelar",
  "site/src/item_form.Say.edit_title: Edit this item": "Editar item",
  "site/src/item_form.Say.hint: How to recognize it (optional)": "Como reconhecer (opcional)",
  "site/src/item_form.Say.keep_meaning: Its grades stay as they are. If it's really a different thing, add a new item.": "As categorias continuam as mesmas. Se for outra coisa, adicione um novo item.",
  "site/src/item_form.Say.material: Material": "Material",
  "site/src/item_form.Say.name: Name": "Nome",
  "site/src/item_form.Say.new_title: Add an item": "Novo item",
  "site/src/item_form.Say.shape: Shape": "Formato",
  "site/src/item_form.Say.tint: Color": "Cor",
  "site/src/item_screen.Say.alone: Nothing else goes in this pile.": "Nada mais vai neste monte.",
  "site/src/item_screen.Say.change: Edit": "Editar",
  "site/src/item_screen.Say.goes_in: Goes in pile {number}": "Vai no monte {number}",
  "site/src/item_screen.Say.no_buyer: None of this month's buyers takes it.": "Nenhum comprador do mês leva este item.",
  "site/src/item_screen.Say.no_buyers: The coordinator hasn't ticked this month's buyers.": "A coordenação ainda não marcou os compradores do mês.",
  "site/src/item_screen.Say.no_pile: No pile yet": "Ainda sem monte",
  "site/src/item_screen.Say.remove: Remove": "Remover",
  "site/src/item_screen.Say.remove_detail: Its grades will be removed too, and this can't be undone.": "O que os compradores disseram sobre ele também será removido, e não dá para desfazer.",
  "site/src/item_screen.Say.remove_item: Remove item": "Remover item",
  "site/src/item_screen.Say.set_aside: Set it aside": "Deixe de lado",
  "site/src/item_screen.Say.together: Every buyer this month grades it like these:": "Todos os compradores do mês classificam igual a estes:",
  "site/src/item_screen.Say.waiting_for: It has no pile until we've asked {names} about it.": "Fica sem monte até perguntarmos para {names}.",
  "site/src/item_screen.Say.was_in: It was in pile {number} until {on, date, long}.": "Ficava no monte {number} até {on, date, long}.",
  "site/src/item_search.Say.add: Add “{words}” as an item": "Adicionar “{words}” como item",
  "site/src/item_search.Say.nothing: Nothing matches “{words}”.": "Nada encontrado para “{words}”.",
  "site/src/item_search.Say.set_aside: Set aside": "De lado",
  "site/src/items_screen.Say.add: Add an item": "Novo item",
  "site/src/items_screen.Say.empty: There are no items yet. Add the first thing that you find.": "Ainda não há itens. Adicione a primeira coisa que você achar.",
  "site/src/items_screen.Say.item: Item": "Item",
  "site/src/items_screen.Say.material: Material": "Material",
  "site/src/items_screen.Say.no_pile: None": "Nenhum",
  "site/src/items_screen.Say.pile: Pile": "Monte",
  "site/src/items_screen.Say.title: Items": "Itens",
  "site/src/join_dialog.Say.cancel: Cancel": "Cancelar",
  "site/src/join_dialog.Say.changed: The weight of one of those bales has changed.": "O peso de um desses fardos mudou.",
  "site/src/join_dialog.Say.confirm: Join the bales": "Juntar os fardos",
  "site/src/join_dialog.Say.empty: There's no other bale in stock from this pile to join.": "Não há outro fardo deste monte no estoque para juntar.",
  "site/src/join_dialog.Say.for_good: Bale {number} leaves the stock, and this can't be undone.": "O fardo {number} sai do estoque, e não dá para desfazer.",
  "site/src/join_dialog.Say.holds_more: Can't be joined into this one, since it also holds {items}.": "Não dá para juntar a este, porque também tem {items}.",
  "site/src/join_dialog.Say.not_joined: Nothing was joined. {reason}": "Nada foi juntado. {reason}",
  "site/src/join_dialog.Say.title: Join another bale into bale {number}": "Juntar outro fardo ao fardo {number}",
  "site/src/join_dialog.Say.together: Together": "Juntos",
  "site/src/layout.Say.account: Your account": "Sua conta",
  "site/src/layout.Say.app_name: How Many Piles": "Quantos Montes",
  "site/src/layout.Say.buyers: Buyers": "Compradores",
  "site/src/layout.Say.cancel: Cancel": "Cancelar",
  "site/src/layout.Say.copied: Copied. Paste it into WhatsApp.": "Copiado. Cole no WhatsApp.",
  "site/src/layout.Say.copy_message: Copy a message": "Copiar mensagem",
  "site/src/layout.Say.items: Items": "Itens",
  "site/src/layout.Say.month: This month": "Este mês",
  "site/src/layout.Say.not_copied: The browser wouldn't copy it.": "O navegador não deixou copiar.",
  "site/src/layout.Say.people: People": "Pessoas",
  "site/src/layout.Say.piles: Piles": "Montes",
  "site/src/layout.Say.role: {role, select, sorter {Sorter} seller {Seller} other {Coordinator}}": "{role, select, sorter {Triagem} seller {Vendas} other {Coordenação}}",
  "site/src/layout.Say.sign_in_again: Sign in again": "Entre de novo",
  "site/src/layout.Say.sign_out: Sign out": "Sair",
  "site/src/layout.Say.stock: Stock": "Estoque",
  "site/src/layout.Say.to_ask: To ask": "Perguntar",
  "site/src/layout.Say.unreadable: A name needs at least one letter or digit.": "O nome precisa ter pelo menos uma letra ou um número.",
  "site/src/month_screen.Say.and_to_ask: {piles}, {count, plural, one {# item} other {# items}} to ask about": "{piles}, {count, plural, one {# item} other {# itens}} para perguntar",
  "site/src/month_screen.Say.go_to_buyers: Go to the buyers": "Ir para os compradores",
  "site/src/month_screen.Say.in_use: The floor is now sorting for {names}.": "Hoje o galpão separa para {names}.",
  "site/src/month_screen.Say.intro: Tick everyone that you may sell to. Each pile will suit all of them.": "Marque todos para quem vocês podem vender. Cada monte vai servir para todos eles.",
  "site/src/month_screen.Say.no_buyers: There are no buyers to choose from yet.": "Ainda não há compradores para escolher.",
  "site/src/month_screen.Say.now: Now {count}": "Hoje {count}",
  "site/src/month_screen.Say.only_coordinator: Only the coordinator can change this month's buyers.": "Só a coordenação pode mudar os compradores do mês.",
  "site/src/month_screen.Say.pile_count: {count, plural, =0 {no piles} one {# pile} other {# piles}}": "{count, plural, =0 {nenhum monte} one {# monte} other {# montes}}",
  "site/src/month_screen.Say.stranded: {count, plural, one {# bale in stock has} other {# bales in stock have}} no buyer among those ticked.": "{count, plural, one {# fardo do estoque fica} other {# fardos do estoque ficam}} sem comprador entre os marcados.",
  "site/src/month_screen.Say.title: This month's buyers": "Compradores do mês",
  "site/src/month_screen.Say.to_ask: Items to ask about": "Itens para perguntar",
  "site/src/month_screen.Say.unsold: {count, plural, one {# item would have no buyer.} other {# items would have no buyer, and would share one pile.}}": "{count, plural, one {# item ficaria sem comprador.} other {# itens ficariam sem comprador, juntos em um só monte.}}",
  "site/src/month_screen.Say.use: Use these buyers": "Usar estes compradores",
  "site/src/month_screen.Say.with_them: With them: {outcome}": "Com ele: {outcome}",
  "site/src/month_screen.Say.without_them: Without them: {outcome}": "Sem ele: {outcome}",
  "site/src/opinions.Say.chosen: This month's buyers": "Compradores do mês",
  "site/src/opinions.Say.others: Other buyers": "Outros compradores",
  "site/src/opinions.Say.recorded: {by}, {on, date, medium}": "{by}, {on, date, short}",
  "site/src/people_screen.Say.ask_new_code: Make a new code for {name}?": "Gerar um novo código para {name}?",
  "site/src/people_screen.Say.change: Change {username}": "Alterar {username}",
  "site/src/people_screen.Say.code_for: A code for {name}": "Código para {name}",
  "site/src/people_screen.Say.code_help: Their username is {username}. They choose a password with this code, which works once and for a week. It won't be shown again.": "O usuário é {username}. A pessoa escolhe a senha com este código, que vale uma vez e por uma semana. Ele não será mostrado de novo.",
  "site/src/people_screen.Say.disable: Disable": "Desativar",
  "site/src/people_screen.Say.disabled: Disabled": "Conta desativada",
  "site/src/people_screen.Say.done: Done": "Pronto",
  "site/src/people_screen.Say.enable: Enable": "Reativar",
  "site/src/people_screen.Say.invite: Invite": "Convidar",
  "site/src/people_screen.Say.invite_title: Invite someone": "Convidar alguém",
  "site/src/people_screen.Say.invited: No password yet": "Ainda sem senha",
  "site/src/people_screen.Say.message: Your username for our sorting guide is {username}. Choose your password here: {link}": "Seu usuário no nosso guia de triagem é {username}. Escolha sua senha aqui: {link}",
  "site/src/people_screen.Say.name: Their name": "Nome da pessoa",
  "site/src/people_screen.Say.new_code: Make a new code": "Gerar novo código",
  "site/src/people_screen.Say.new_code_detail: They'll be signed out, and their old password or code will stop working.": "A pessoa sai do aplicativo, e a senha ou o código antigo deixa de funcionar.",
  "site/src/people_screen.Say.role: Their role": "Função",
  "site/src/people_screen.Say.roles: Sorters look things up, add items and record bales. Sellers deal with buyers, record their grades and prices, and sell. Coordinators also choose the buyers, cancel sales, and can change anyone else's account.": "A triagem consulta, adiciona itens e registra fardos. Vendas fala com os compradores, registra categorias e preços, e vende. A coordenação também escolhe os compradores, cancela vendas e pode alterar a conta de qualquer outra pessoa.",
  "site/src/people_screen.Say.title: People": "Pessoas",
  "site/src/people_screen.Say.username: Their username": "Usuário da pessoa",
  "site/src/photo_card.Say.add: Add a photo": "Adicionar foto",
  "site/src/photo_card.Say.photo_of: A photo of {name}": "Foto de {name}",
  "site/src/photo_card.Say.remove: Remove photo": "Remover foto",
  "site/src/photo_card.Say.replace: Replace photo": "Trocar foto",
  "site/src/photo_card.Say.unreadable: That isn't a picture.": "Isso não é uma imagem.",
  "site/src/pictures.Say.material: {material, select, plastic {Plastic} paper {Paper} metal {Metal} glass {Glass} other {Other}}": "{material, select, plastic {Plástico} paper {Papel} metal {Metal} glass {Vidro} other {Outro}}",
  "site/src/pictures.Say.shape: {shape, select, bottle {Bottle} jug {Jug} tub {Tub} cup {Cup} cap {Cap} bag {Bag} box {Box} sheets {Sheets} carton {Carton} can {Can} jar {Jar} wire {Wire} other {Piece}}": "{shape, select, bottle {Garrafa} jug {Galão} tub {Pote} cup {Copo} cap {Tampa} bag {Sacola} box {Caixa} sheets {Folhas} carton {Caixinha} can {Lata} jar {Frasco} wire {Fio} other {Pedaço}}",
  "site/src/pictures.Say.tint: {tint, select, clear {Clear} white {White} gray {Gray} black {Black} brown {Brown} green {Green} blue {Blue} red {Red} yellow {Yellow} other {Colored}}": "{tint, select, clear {Incolor} white {Branco} gray {Cinza} black {Preto} brown {Marrom} green {Verde} blue {Azul} red {Vermelho} yellow {Amarelo} other {Colorido}}",
  "site/src/pile_card.Say.no_buyer: None of this month's buyers takes this pile.": "Nenhum comprador do mês leva este monte.",
  "site/src/pile_card.Say.pile: Pile {number}": "Monte {number}",
  "site/src/pile_card.Say.was_in: was in {number}": "era do {number}",
  "site/src/piles_screen.Say.choose: Choose buyers": "Escolher compradores",
  "site/src/piles_screen.Say.chosen: Chosen by {by} on {on, date, long}.": "Escolha de {by} em {on, date, long}.",
  "site/src/piles_screen.Say.earlier_month: These buyers were chosen in an earlier month. The piles stay as they are until the coordinator confirms or changes them.": "Estes compradores foram escolhidos em um mês anterior. Os montes ficam como estão até a coordenação confirmar ou mudar.",
  "site/src/piles_screen.Say.no_buyers: The piles will appear once the coordinator has ticked this month's buyers.": "Os montes aparecem quando a coordenação marcar os compradores do mês.",
  "site/src/piles_screen.Say.pile_count: {count, plural, =0 {No piles yet} one {# pile} other {# piles}}": "{count, plural, =0 {Ainda sem montes} one {# monte} other {# montes}}",
  "site/src/piles_screen.Say.search: What have you got?": "O que você achou?",
  "site/src/piles_screen.Say.set_aside: {count, plural, one {Set aside: # item} other {Set aside: # items}}": "{count, plural, one {Deixe de lado: # item} other {Deixe de lado: # itens}}",
  "site/src/piles_screen.Say.set_aside_detail: A buyer has yet to grade these, so keep them out of every pile.": "Falta algum comprador classificar, então não ponha em nenhum monte.",
  "site/src/piles_screen.Say.signs: Signs to print": "Placas para imprimir",
  "site/src/piles_screen.Say.sold_to: For {names}.": "Para {names}.",
  "site/src/piles_screen.Say.title: Piles": "Montes",
  "site/src/questions_screen.Say.empty: There's nothing to ask this month's buyers.": "Não há nada para perguntar aos compradores do mês.",
  "site/src/questions_screen.Say.intro: Each of these is set aside until all of this month's buyers have graded it.": "Cada um destes fica de lado até todos os compradores do mês classificarem.",
  "site/src/questions_screen.Say.items: {count, plural, one {# item} other {# items}}": "{count, plural, one {# item} other {# itens}}",
  "site/src/questions_screen.Say.message: Hello! Do you buy these, and in which grade?": "Olá! Vocês compram estes itens? Em qual categoria?",
  "site/src/questions_screen.Say.title: To ask": "Perguntar",
  "site/src/sale_parts.Say.by_grade: By grade": "Por categoria",
  "site/src/sale_parts.Say.in_all: In all": "Total",
  "site/src/sale_parts.Say.items: Items": "Itens",
  "site/src/sale_parts.Say.price: Price": "Preço",
  "site/src/sale_parts.Say.weight: Weight": "Peso",
  "site/src/sale_parts.Say.worth: Worth": "Valor",
  "site/src/sale_screen.Say.ask_cancel: Cancel this sale?": "Cancelar esta venda?",
  "site/src/sale_screen.Say.bales: Bales": "Fardos",
  "site/src/sale_screen.Say.cancel: Cancel the sale": "Cancelar a venda",
  "site/src/sale_screen.Say.cancel_detail: Its bales will return to stock, and this can't be undone.": "Os fardos voltam para o estoque, e não dá para desfazer.",
  "site/src/sale_screen.Say.cancelled: This sale was cancelled, and counts in no total.": "Esta venda foi cancelada, e não entra em nenhum total.",
  "site/src/sale_screen.Say.keep: Keep it": "Manter a venda",
  "site/src/sale_screen.Say.sold: Sold by <name>{by}</name> (<username>{username}</username>) on {on, date, long}.": "Vendido por <name>{by}</name> (<username>{username}</username>) em {on, date, long}.",
  "site/src/sale_screen.Say.title: Sale to {buyer}": "Venda para {buyer}",
  "site/src/sales_screen.Say.cancelled: Cancelled": "Cancelada",
  "site/src/sales_screen.Say.detail: {on, date, medium} · {count, plural, one {# bale} other {# bales}}": "{on, date, short} · {count, plural, one {# fardo} other {# fardos}}",
  "site/src/sales_screen.Say.empty: Nothing has been sold yet.": "Nada foi vendido ainda.",
  "site/src/sales_screen.Say.title: Sales": "Vendas",
  "site/src/sell_screen.Say.buyer: Buyer": "Comprador",
  "site/src/sell_screen.Say.changed: One of those bales has gone, or its weight, grade or price has changed. Nothing was sold, so tick them again.": "Um desses fardos saiu do estoque, ou mudou de peso, categoria ou preço. Nada foi vendido. Marque de novo.",
  "site/src/sell_screen.Say.confirm: Confirm the sale": "Confirmar a venda",
  "site/src/sell_screen.Say.empty: They take no bale in stock at a price.": "Ele não leva nenhum fardo do estoque, ou falta o preço.",
  "site/src/sell_screen.Say.offered: Bales that they take at a price": "Fardos que ele leva e que têm preço",
  "site/src/sell_screen.Say.only_sellers: Only those who deal with buyers can set prices, or change or sell a bale.": "Só quem cuida das vendas pode definir preços, ou alterar ou vender um fardo.",
  "site/src/sell_screen.Say.pick: Pick a buyer": "Escolha um comprador",
  "site/src/sell_screen.Say.tick: Tick the bales to sell.": "Marque os fardos da venda.",
  "site/src/sell_screen.Say.title: Sell bales": "Vender fardos",
  "site/src/separations.Say.only_ours: <b>{buyer}</b> buys this as <b>{ours}</b>, and doesn't buy that pile.": "<b>{buyer}</b> compra este item como <b>{ours}</b>, e não compra aquele monte.",
  "site/src/separations.Say.only_theirs: <b>{buyer}</b> doesn't buy this, and buys that pile as <b>{theirs}</b>.": "<b>{buyer}</b> não compra este item, e compra aquele monte como <b>{theirs}</b>.",
  "site/src/separations.Say.others: {count, plural, one {# pile of other materials} other {# piles of other materials}}": "{count, plural, one {# monte de outros materiais} other {# montes de outros materiais}}",
  "site/src/separations.Say.title: Why it's kept apart": "Por que fica separado",
  "site/src/separations.Say.two_grades: <b>{buyer}</b> buys this as <b>{ours}</b>, and that pile as <b>{theirs}</b>.": "<b>{buyer}</b> compra este item como <b>{ours}</b>, e aquele monte como <b>{theirs}</b>.",
  "site/src/sheet_table.Say.ask_change: Change the ticked items to “{pick}” at {buyer}?": "Mudar os itens marcados para “{pick}” em {buyer}?",
  "site/src/sheet_table.Say.change_items: Change items": "Mudar itens",
  "site/src/sheet_table.Say.empty: There are no items to grade yet.": "Ainda não há itens para classificar.",
  "site/src/sheet_table.Say.grade: Grade": "Categoria",
  "site/src/sheet_table.Say.grade_ticked: {count, plural, one {Grade # ticked item} other {Grade # ticked items}}": "{count, plural, one {Classificar # item marcado} other {Classificar # itens marcados}}",
  "site/src/sheet_table.Say.lost: {count, plural, one {# recorded answer} other {# recorded answers}} would be lost, and this can't be undone.": "{count, plural, one {# resposta registrada será perdida} other {# respostas registradas serão perdidas}}, e não dá para desfazer.",
  "site/src/sheet_table.Say.material: Material": "Material",
  "site/src/sheet_table.Say.title: How they grade each item": "A categoria de cada item",
  "site/src/sign_in.Say.have_code: I have a code": "Tenho um código",
  "site/src/sign_in.Say.leave: Leave": "Sair",
  "site/src/sign_in.Say.motto: The fewest piles that every buyer will take.": "O menor número de montes que serve para todos os compradores.",
  "site/src/sign_in.Say.no_password: New here, or forgot your password? Ask the coordinator for a code.": "Primeira vez, ou esqueceu a senha? Peça um código à coordenação.",
  "site/src/sign_in.Say.not_set_up: There are no accounts yet. To add the first coordinator, start the server with ADMIN_EMAIL and ADMIN_PASSWORD.": "Ainda não há contas. Para criar a primeira, da coordenação, inicie o servidor com ADMIN_EMAIL e ADMIN_PASSWORD.",
  "site/src/sign_in.Say.password: Password": "Senha",
  "site/src/sign_in.Say.session_ended: Your session has ended.": "Sua sessão terminou.",
  "site/src/sign_in.Say.sign_in: Sign in": "Entrar",
  "site/src/sign_in.Say.username: Username": "Usuário",
  "site/src/signs_screen.Say.empty: There are no piles to make signs for.": "Ainda não há montes para fazer placas.",
  "site/src/signs_screen.Say.intro: There's one to hang over each pile, and each prints on its own sheet.": "Uma placa para pendurar em cada monte, cada uma na sua folha.",
  "site/src/signs_screen.Say.part: Sheet {number} of {count}.": "Folha {number} de {count}.",
  "site/src/signs_screen.Say.print: Print": "Imprimir",
  "site/src/signs_screen.Say.title: Signs": "Placas",
  "site/src/stock_screen.Say.bale: Bale": "Fardo",
  "site/src/stock_screen.Say.best: Best offer": "Melhor oferta",
  "site/src/stock_screen.Say.empty: There are no bales in stock.": "Não há fardos no estoque.",
  "site/src/stock_screen.Say.items: Items": "Itens",
  "site/src/stock_screen.Say.nobody: Nobody takes it": "Ninguém leva",
  "site/src/stock_screen.Say.numbered: Bale {number}": "Fardo {number}",
  "site/src/stock_screen.Say.record: Record a bale": "Novo fardo",
  "site/src/stock_screen.Say.sales: Sales": "Vendas",
  "site/src/stock_screen.Say.sell: Sell": "Vender",
  "site/src/stock_screen.Say.title: Stock": "Estoque",
  "site/src/stock_screen.Say.total: {count, plural, one {# bale} other {# bales}}, {weight} in all": "{count, plural, =0 {0 fardos} one {# fardo} other {# fardos}}, {weight} no total",
  "site/src/stock_screen.Say.weight: Weight": "Peso",
  "site/src/verdicts.Say.grade_name: What does {buyer} call the grade?": "Como {buyer} chama essa categoria?",
  "site/src/verdicts.Say.missing: Not asked yet": "Falta perguntar",
  "site/src/verdicts.Say.new_grade: New grade…": "Nova categoria…",
  "site/src/verdicts.Say.not_bought: Doesn't buy it": "Não compra",
  "site/src/verdicts.Say.picker: {item} at {buyer}: {grade}": "{item} em {buyer}: {grade}",
  "text: (what you haven't saved will be lost)": "(o que você não salvou será perdido)",
  "text: A bale needs at least one item.": "Um fardo precisa ter pelo menos um item.",
  "text: A buyer has graded that item, so ask a seller to change it.": "Um comprador já classificou esse item. Peça a alguém de vendas para alterar.",
  "text: A change made by the previous account may or may not have been saved.": "Uma alteração da conta anterior pode ter sido salva ou não.",
  "text: A change wasn't kept, because its item has been closed, replaced or removed.": "Uma alteração se perdeu, porque o item foi fechado, trocado ou removido.",
  "text: A file is still uploading, so it may not be included. Continue anyway?": "Um arquivo ainda está sendo enviado e pode ficar de fora. Continuar mesmo assim?",
  "text: A file is still uploading. Please try again once it has finished.": "Um arquivo ainda está sendo enviado. Tente de novo quando terminar.",
  "text: A name needs at least one letter or digit.": "O nome precisa ter pelo menos uma letra ou um número.",
  "text: A password has to be 1 to 4,096 bytes.": "A senha precisa ter de 1 a 4.096 bytes.",
  "text: A sale needs one or more different bales.": "Uma venda precisa de um ou mais fardos diferentes.",
  "text: A service that this site needs isn't available. Please try again.": "Um serviço de que o site precisa está fora do ar. Tente de novo.",
  "text: An item in that sale has been removed, so it can't be cancelled.": "Um item dessa venda foi removido, então ela não pode ser cancelada.",
  "text: Cancel": "Cancelar",
  "text: Choose one of the options.": "Escolha uma das opções.",
  "text: Choose up to 1 file.": "Escolha no máximo 1 arquivo.",
  "text: Choose up to {count} files.": "Escolha no máximo {count} arquivos.",
  "text: Dismiss": "Fechar",
  "text: Done": "Pronto",
  "text: Enable their account first.": "Reative a conta primeiro.",
  "text: Enter 0.01 to 999.99, with two decimals at most, or leave it blank for no price.": "Digite de 0,01 a 999,99, com até duas casas decimais, ou deixe em branco para ficar sem preço.",
  "text: Enter 0.1 to 2000 kg, with one decimal at most and no thousands separator.": "Digite de 0,1 a 2000 kg, com até uma casa decimal e sem ponto de milhar.",
  "text: Enter a name of up to 100 characters.": "Digite um nome de até 100 letras.",
  "text: Enter a name of up to 60 characters.": "Digite um nome de até 60 letras.",
  "text: Enter a short username, with no slash in it.": "Digite um usuário curto, sem barra.",
  "text: It will keep trying.": "A página vai continuar tentando.",
  "text: Keep mine": "Manter o meu",
  "text: Keep this to 40 characters.": "Use no máximo 40 caracteres.",
  "text: Keep this to 500 characters.": "Use no máximo 500 caracteres.",
  "text: Notifications": "Avisos",
  "text: OK": "OK",
  "text: One of those buyers has been removed. Look at the list again.": "Um desses compradores foi removido. Olhe a lista de novo.",
  "text: Only an item that has left the pile can be unticked.": "Só dá para desmarcar um item que saiu do monte.",
  "text: Only the coordinator can cancel a sale.": "Só a coordenação pode cancelar uma venda.",
  "text: Only the coordinator can change this month's buyers.": "Só a coordenação pode mudar os compradores do mês.",
  "text: Only those who deal with buyers can change buyers and grades.": "Só quem cuida das vendas pode alterar compradores e categorias.",
  "text: Only those who deal with buyers can set prices, or change or sell a bale.": "Só quem cuida das vendas pode definir preços, ou alterar ou vender um fardo.",
  "text: Only two different bales from the same pile can be joined.": "Só dá para juntar dois fardos diferentes do mesmo monte.",
  "text: Part of it may have been done, so please check.": "Uma parte pode ter sido feita. Confira.",
  "text: Part of this form may not have loaded. Continue anyway?": "Parte deste formulário pode não ter carregado. Continuar mesmo assim?",
  "text: Please sign in.": "Entre na sua conta.",
  "text: Reload": "Recarregar",
  "text: Remove": "Remover",
  "text: Sign in again first.": "Entre de novo primeiro.",
  "text: Signing out. Please keep this page open while your changes are sent.": "Saindo. Deixe a página aberta enquanto suas alterações são enviadas.",
  "text: Some changes haven't been saved. Sign out anyway?": "Algumas alterações não foram salvas. Sair mesmo assim?",
  "text: Some of what you typed was missed while the form was busy. Please check the form before you send it.": "Parte do que você digitou se perdeu enquanto o formulário estava ocupado. Confira antes de enviar.",
  "text: Someone already has that username.": "Já existe alguém com esse usuário.",
  "text: Someone else added that item, so ask a seller to change it.": "Outra pessoa adicionou esse item. Peça a alguém de vendas para alterar.",
  "text: Something wasn't saved, because you were being signed in or out. Please try again.": "Algo não foi salvo, porque você estava entrando ou saindo. Tente de novo.",
  "text: Something went wrong.": "Algo deu errado.",
  "text: That account has been disabled.": "Essa conta foi desativada.",
  "text: That account needs a code to sign in, and this page can't take one.": "Essa conta precisa de um código para entrar, e esta página não aceita.",
  "text: That bale has been deleted.": "Esse fardo foi excluído.",
  "text: That bale has been sold.": "Esse fardo foi vendido.",
  "text: That bale was joined into bale {number}.": "Esse fardo foi juntado ao fardo {number}.",
  "text: That buyer has been removed.": "Esse comprador foi removido.",
  "text: That changed just as you pressed it, so nothing was done. Please check it and press again.": "Isso mudou bem na hora do toque, e nada foi feito. Confira e toque de novo.",
  "text: That could be two numbers. Write {whole} or {decimal}.": "Isso pode ser dois números. Escreva {whole} ou {decimal}.",
  "text: That didn't get through, and wasn't saved. Please try again.": "Não chegou ao servidor e não foi salvo. Tente de novo.",
  "text: That didn't go through, because this has changed since you saw it. Please check it and try again.": "Não foi feito, porque isto mudou depois que você viu. Confira e tente de novo.",
  "text: That email address already has an account. If it's yours, sign in.": "Esse e-mail já tem uma conta. Se for sua, entre.",
  "text: That grade has been removed.": "Essa categoria foi removida.",
  "text: That grade has items in it. Move them to another grade first.": "Essa categoria tem itens. Passe os itens para outra primeiro.",
  "text: That isn't a picture.": "Isso não é uma imagem.",
  "text: That isn't a valid email address.": "Esse e-mail não é válido.",
  "text: That isn't a valid name or email address.": "Esse usuário não é válido.",
  "text: That isn't your current password.": "Essa não é a sua senha atual.",
  "text: That isn't your password.": "Essa não é a sua senha.",
  "text: That item has been removed.": "Esse item foi removido.",
  "text: That item is in a bale in stock, so it can't be removed.": "Esse item está num fardo do estoque, então não pode ser removido.",
  "text: That name or email address already has an account.": "Esse usuário já tem uma conta.",
  "text: That name or email address already has an account. If it's yours, sign in.": "Esse usuário já tem uma conta. Se for sua, entre.",
  "text: That password is too common.": "Essa senha é comum demais.",
  "text: That sale has already been cancelled.": "Essa venda já foi cancelada.",
  "text: That was saved, but the server's reply was lost. Please reload the page.": "Foi salvo, mas a resposta do servidor se perdeu. Recarregue a página.",
  "text: That was saved, but this page couldn't be brought up to date. {reason}": "Foi salvo, mas não deu para atualizar a página. {reason}",
  "text: That was saved, but this page is out of date. Please reload it.": "Foi salvo, mas a página está desatualizada. Recarregue.",
  "text: That was the same as your earlier try, so it's been saved only once.": "Era igual à sua tentativa anterior, então foi salvo só uma vez.",
  "text: That wasn't saved, because the server can't be reached. Please try again.": "Não foi salvo, porque não há conexão com o servidor. Tente de novo.",
  "text: That wasn't saved, because this has changed since you opened it. Please check it and try again.": "Não foi salvo, porque isto mudou depois que você abriu. Confira e tente de novo.",
  "text: That's one of this month's buyers, so ask the coordinator to rename them.": "Esse é um dos compradores do mês. Peça à coordenação para mudar o nome.",
  "text: That's one of this month's buyers. The coordinator has to untick them first.": "Esse é um dos compradores do mês. A coordenação precisa desmarcar primeiro.",
  "text: The change that this page was checking on was saved after all.": "A alteração que a página estava conferindo foi salva.",
  "text: The example can only be loaded while there are no items or buyers.": "O exemplo só pode ser carregado enquanto não há itens nem compradores.",
  "text: The form was busy, so it didn't take what you typed: “{text}”": "O formulário estava ocupado e não aceitou o que você digitou: “{text}”",
  "text: The form was busy, so your last press didn't count.": "O formulário estava ocupado, e seu último toque não valeu.",
  "text: The other bale holds something that this one doesn't.": "O outro fardo tem algo que este não tem.",
  "text: The password is too long. It can be at most {count} bytes.": "A senha é longa demais. O limite é {count} bytes.",
  "text: The password is too long. It can have at most {count} characters.": "A senha é longa demais. O limite é {count} caracteres.",
  "text: The password is too short. It needs at least {count} characters.": "A senha é curta demais. Precisa de pelo menos {count} caracteres.",
  "text: The server can't be reached. Please try again.": "Não há conexão com o servidor. Tente de novo.",
  "text: The server didn't answer. Please try again.": "O servidor não respondeu. Tente de novo.",
  "text: The server isn't answering, so your change may not have been saved. This page will keep checking.": "O servidor não responde, e sua alteração pode não ter sido salva. A página vai continuar conferindo.",
  "text: The server refused that.": "O servidor recusou.",
  "text: The server refused to sign you out, so you may still be signed in.": "O servidor recusou a saída, e sua conta pode continuar aberta.",
  "text: There have been too many attempts. Try again later.": "Foram muitas tentativas. Tente mais tarde.",
  "text: There have been too many tries. Please wait a while, and try again.": "Foram muitas tentativas. Espere um pouco e tente de novo.",
  "text: There's already a buyer with that name.": "Já existe um comprador com esse nome.",
  "text: There's already an item with that name.": "Já existe um item com esse nome.",
  "text: There's no bale with that number.": "Não há fardo com esse número.",
  "text: There's no such sale.": "Essa venda não existe.",
  "text: There's nothing at this address.": "Não há nada neste endereço.",
  "text: This browser is too old for this page, so parts of it may not work.": "Este navegador é muito antigo, e partes da página podem não funcionar.",
  "text: This buyer already has a grade with that name.": "Este comprador já tem uma categoria com esse nome.",
  "text: This changed to “{text}” while you were editing.": "Isto mudou para “{text}” enquanto você editava.",
  "text: This changed while you were editing.": "Isto mudou enquanto você editava.",
  "text: This form hasn't finished loading. Please try again.": "Este formulário ainda não carregou. Tente de novo.",
  "text: This is required.": "Preencha este campo.",
  "text: This isn't valid.": "Isto não é válido.",
  "text: This link has been used or has expired.": "Este código está errado, já foi usado ou venceu.",
  "text: This may or may not have been saved. Please check.": "Pode ter sido salvo ou não. Confira.",
  "text: This page changed as it loaded, so nothing was done. Please try again.": "A página mudou enquanto carregava, e nada foi feito. Tente de novo.",
  "text: This page changed before you could answer “{text}”": "A página mudou antes de você responder “{text}”",
  "text: This page couldn't be brought up to date. It will keep trying.": "Não deu para atualizar a página. Ela vai continuar tentando.",
  "text: This page did not load fully.": "A página não carregou por inteiro.",
  "text: This page has changed, and your text may not have been saved. You had typed: “{text}”": "A página mudou, e seu texto pode não ter sido salvo. Você tinha digitado: “{text}”",
  "text: This page is out of date. Please reload it.": "Esta página está desatualizada. Recarregue.",
  "text: This site has no room to save that. Please try again later.": "O site está sem espaço para salvar. Tente mais tarde.",
  "text: Those details don't match an account.": "Usuário ou senha não conferem.",
  "text: Together they'd be too heavy. A bale can't be over 2,000 kg.": "Juntos, ficariam pesados demais. Um fardo não pode passar de 2.000 kg.",
  "text: Try again": "Tentar de novo",
  "text: Use theirs": "Usar o da outra pessoa",
  "text: Waiting for the server. Please keep this page open.": "Esperando o servidor. Deixe a página aberta.",
  "text: What you had typed here has been put back.": "O que você tinha digitado aqui foi recuperado.",
  "text: You already have at least 200 items that no buyer has answered for, so ask a seller to record some answers first.": "Você já tem pelo menos 200 itens sem resposta de nenhum comprador. Peça a alguém de vendas para registrar algumas respostas primeiro.",
  "text: You don't have enough storage left for that.": "Você não tem mais espaço para isso.",
  "text: You don't have permission to do that.": "Você não tem permissão para isso.",
  "text: You sign in with your organization's account, so you can't add another way to sign in.": "Você entra com a conta da sua organização, e não pode adicionar outra forma de entrar.",
  "text: You're signed in now. Please try again.": "Agora você entrou. Tente de novo.",
  "text: You're signed out on this device. Waiting for the server.": "Você saiu neste aparelho. Esperando o servidor.",
  "text: Your earlier try may have been saved, so this one wasn't sent. Please check, and try again if you still need to.": "Sua tentativa anterior pode ter sido salva, então esta não foi enviada. Confira, e tente de novo se precisar.",
  "text: Your earlier try was saved, so this one wasn't sent. Please check.": "Sua tentativa anterior foi salva, então esta não foi enviada. Confira.",
  "text: Your last change may not have been saved before you left. Please check.": "Sua última alteração pode não ter sido salva antes de você sair. Confira.",
  "text: Your last change wasn't saved before you left.": "Sua última alteração não foi salva antes de você sair.",
  "text: {count} bytes": "{count} bytes",
  "text: {name} has changed, or can't be read. Please choose it again.": "{name} mudou ou não pode ser lido. Escolha de novo.",
  "text: {name} is too large. A file can be up to {size}.": "{name} é grande demais. O limite é {size}.",
  "text: {reason} An earlier try may have been saved, so please check.": "{reason} Uma tentativa anterior pode ter sido salva. Confira."
}
